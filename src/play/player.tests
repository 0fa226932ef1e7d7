// A player for the tests in this folder, who presses keys in a Session, with no terminal.
import colors { ColorSupport }
import extra/term_ui as ui
import extra/tui { Frame }
import ../app { App }
import ../helpers { ordinary }
import ../series { PuzzleId }
import ../view

pub const up = "\x1b[A"
pub const down = "\x1b[B"
pub const right = "\x1b[C"
pub const left = "\x1b[D"

// Every key but q and y.
pub const all_keys: List<Text> = [
  up,
  down,
  left,
  right,
  "\x1b[1;2D",
  "\x1b[1;2C",
  ",",
  ".",
  "f",
  "a",
  "\t",
  "\x1b[Z",
  "1",
  "2",
  "3",
  "4",
  "5",
  "6",
  " ",
  "v",
  "h",
  "u",
  "r",
  "n",
  "p",
  "s",
]

// Y, x, Enter, Backspace, Esc, F5, Alt-y, Alt-q, Ctrl-Y and Ctrl-D.
pub const unused_keys: List<Text> = [
  "Y", "x", "\r", "\x7f", "\x1b", "\x1b[15~", "\x1by", "\x1bq", "\x19", "\x04",
]

// The keys that solve the first puzzle. The woman waits on the middle rail while the tree goes by.
pub const story_solution = "4{down}{left}1f{down}2f{down}5{right}..3f{right}1{up}2{right.repeat(4)}"

// Turns a test's generated choices into a short run of the game's keys.
pub fn keys_for(choices: [u8]) -> Text {
  choices.first_items(30).map(choice => all_keys[choice % all_keys.size]).join("")
}

// What a terminal sends for a paste.
pub fn paste(text: Str) -> Text { "\x1b[200~{text}\x1b[201~" }

pub data Player { app: App, session: ui.Session, palette: ColorSupport = :ansi256 }

pub fn Player.new(size: (Int, Int) = (80, 24), id: PuzzleId = ordinary(1)) -> Player {
  var player = Player { app: App.new(id), session: ui.Session.new(size) }
  _ = player.press("")
  player
}

pub fn Player.press(edit self, keys: Str) -> Frame {
  @session.send_keys(keys)
  @session.render((edit provider) => with ui.View = edit provider {
    view.show(edit @app, @palette)
  })
}
