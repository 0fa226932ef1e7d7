// Draws what's behind the cotton, as seen from above: the rails, and then the lamps. Each lamp's
// score is in the corner on its side.
import colors { ColorSupport }
import extra/tui { Frame, Style }
import ./app { App }
import ./cotton
import ./light { Lamp, screen_width }
import ./series
import ./stage { Hung, Rail }

pub const muted = Style { dim: true }
pub const lit = Style { color: :yellow, bold: true }

// It takes four rows, starting at `top`.
pub fn draw(edit frame: Frame, app: App, palette: ColorSupport, top: Int) {
  for rail in Rail.all {
    frame.put(left_end(rail), top + Int(rail), "─".repeat(rail.length), muted)
  }

  for index, hung in app.game.stage.puppets {
    rail = hung.pose.rail
    style = if index == app.picked { Style { ..lit, reverse: true } } else { Style {} }
    frame.put(left_end(rail) + hung.pose.left, top + Int(rail), batten(index, hung), style)
  }

  for lamp in Lamp.all {
    column = if lamp is :first { 23 } else { 34 }
    if lamp == app.lamp {
      frame.put(column, top + 3, `\☼/`, lit)
    } else {
      frame.put(column, top + 3, " ○ ", muted)
    }

    draw_score(edit frame, app, palette, lamp, top + 1)
  }
}

fn left_end(rail: Rail) -> Int { (screen_width - rail.length) / 2 }

// A bar as wide as the puppet, with its number, and its name if there's room. Its ends are pointed
// if the puppet is flipped.
fn batten(index: Size, hung: Hung) -> Text {
  room = hung.puppet.width - 2
  named = "{index + 1} {hung.puppet.name}"
  label = if named.size <= room { named } else { "{index + 1}" }
  centered = label.pad_start((room + label.size) / 2).pad_end(room)
  if hung.pose.is_flipped { "<{centered}>" } else { "[{centered}]" }
}

fn draw_score(edit frame: Frame, app: App, palette: ColorSupport, lamp: Lamp, top: Int) {
  column = if lamp is :first { 0 } else { 46 }
  frame.put(
    column,
    top,
    series.scene_title(app.id, lamp),
    if lamp == app.lamp { lit } else { muted },
  )

  tally = app.game.puzzle.tally(app.game.stage, lamp)
  if tally.is_matched() {
    return frame.put(column, top + 1, "✓ matched", Style { color: :green, bold: true })
  }

  frame.put_row(column, top + 1, [cotton.swatch(:missing, palette)])
  frame.put(column + 2, top + 1, "{tally.missing} missing", Style {})
  frame.put_row(column, top + 2, [cotton.swatch(:stray, palette)])
  frame.put(column + 2, top + 2, "{tally.stray} stray", Style {})
}
