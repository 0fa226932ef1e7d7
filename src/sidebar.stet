// Draws all that's to the right of the cotton and the rails. From the top, that's the title, the
// view's caption, the cast, the legend, the status, the keys and the rails' captions.
import colors { ColorSupport }
import extra/tui { Frame, Run, Style }
import ./app { App, Notice }
import ./backstage { lit, muted }
import ./cotton
import ./light { screen_width }
import ./series { PuzzleId }
import ./stage { Hung, Rail }

const left = screen_width + 1
const width = 19

// The largest cast has a row for each puppet. A smaller one leaves the rest blank.
const cast_rows = 6

// Each rail's caption is level with the rail, and the keys end just above those.
const rails_top = cotton.cotton_rows
const keys_top = rails_top - keys.size

// One line of keys doesn't fit there, so it goes below the captions, level with the lamps.
const last_keys_row = rails_top + Rail.all.size

const keys: List<Text> = [
  "←→ slide  , . by 5",
  "↑↓ rail   f flip",
  "Tab pick  s series",
  "Space lamp  a hang",
  "u undo    r restart",
  "v view    h hint",
]

const last_keys = "n p puzzle  q quit"

pub fn draw(edit frame: Frame, app: App, palette: ColorSupport) {
  draw_rail_captions(edit frame, app)

  heading = title(app.id)
  for row, line in heading { frame.put(left, row, line, Style { bold: true }) }
  frame.put(left, heading.size, app.look.caption, muted)

  cast_top = heading.size + 1
  draw_cast(edit frame, app, cast_top)

  // Under a title of two lines, the question before quitting needs the legend's row.
  words_top = cast_top + cast_rows
  var words = tui.wrap([status(app)], width)
  if words_top + words.size < keys_top { words.insert(0, legend(palette)) }
  for row, line in words { frame.put_row(left, words_top + row, line) }

  for row, line in keys { frame.put(left, keys_top + row, line, muted) }
  frame.put(left, last_keys_row, last_keys, muted)
}

fn draw_rail_captions(edit frame: Frame, app: App) {
  for rail in Rail.all {
    frame.put(
      left,
      rails_top + Int(rail),
      "{rail.name.pad_end(6)} ×{rail.scale} shift {rail.shift}",
      if rail == app.picked_puppet().pose.rail { lit } else { muted },
    )
  }
}

fn draw_cast(edit frame: Frame, app: App, top: Int) {
  for index, hung in app.game.stage.puppets {
    pointer = if index == app.picked { "▸" } else { " " }
    frame.put(
      left,
      top + index,
      "{pointer}{index + 1} {hung.puppet.name.pad_end(8)} {hung.pose.rail.name}",
      if index == app.picked { lit } else { Style {} },
    )
  }
}

// The largest number just fits on a line by itself.
fn title(id: PuzzleId) -> List<Text> {
  word = if id.series is :hard { "Hard" } else { "Puzzle" }
  full = "{word} {id.number}"
  if full.size <= width { return [full] }
  if id.series is :hard { [word, "{id.number}"] } else { ["{id.number}"] }
}

// Explains the colors of the picked puppet's shadow, if it has any.
fn legend(palette: ColorSupport) -> List<Run> {
  if palette is :plain | :no_color { return [] }
  [
    cotton.swatch(:shadow, palette, is_picked: true),
    cotton.swatch(:stray, palette, is_picked: true),
    Run { text: " lighter = picked", style: muted },
  ]
}

// Between the legend and the keys there are five lines, or four under a title of two lines, which
// only the hard series has. So each of these has to fit in four, unless it's only said in the
// story. The question may have five, since the legend gives way to it.
fn status(app: App) -> Run {
  if app.is_asking {
    return Run { text: question(app), style: Style { bold: true, reverse: true } }
  }

  name = app.picked_puppet().puppet.name
  if app.notice is some(notice) {
    text = notice_text(notice, name, app.game.stage.puppets)
    return Run { text, style: Style { color: :cyan } }
  }

  if app.game.is_won() {
    invitation = if app.id.is_story() { ", or s for the hard series" } else { "" }
    return Run {
      text: "Bravo! Both scenes are right. Press n for the next puzzle{invitation}.",
      style: Style { color: :green, bold: true },
    }
  }

  text = if not light.reaches_screen(app.picked_puppet(), app.lamp) {
    "By this lamp, the {name}'s shadow misses the screen."
  } else if app.game.puzzle.tally(app.game.stage, app.lamp).is_matched() {
    "This scene is right. Now look by the other lamp."
  } else {
    "Cover the missing shadow, with none astray, by both lamps at once."
  }

  Run { text }
}

// What matters most comes first, since a small window may cut off the rest.
pub fn question(app: App) -> Text {
  puzzles = app.puzzles_under_way().with_noun("puzzle")
  "{puzzles} under way will be lost. Press y to quit, or another key to stay."
}

fn notice_text(notice: Notice, name: Str, cast: [Hung]) -> Text {
  match notice {
    :no_room => "There's no room for the {name} that way."
    :already_won => "This one is won. Press n for the next puzzle, or r to play it again."
    :nothing_to_undo => "There's nothing to undo."
    :hint(rail, none) => "Try the {name} on the {rail.name} rail."
    :hint(rail, some(lamp)) =>
      "Try the {name} on the {rail.name} rail. The {lamp.name} lamp hides it."
    :hung => "Hung the {name} as in the answer."
    :already_in_place => "The {name} is already in place."
    :place_taken(others) => {
      names = others.map(other => cast[other].puppet.name)
      "Move the {listed(names)} aside with ←→↑↓ to hang the {name}."
    }
  }
}

// Joins names, as in "cat, dog and fish".
fn listed(names: [Text]) -> Text {
  var text = ""
  for index, name in names {
    if index > 0 {
      text.add(if index == names.size - 1 { " and " } else { ", " })
    }

    text.add(name)
  }

  text
}
