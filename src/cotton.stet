// Draws the cotton screen. A terminal's cell holds two of its squares, one above the other.
import extra/tui { Color, Frame, Style }
import ./app { App }
import ./light { Lamp, screen_height, screen_width, shades }
import ./puzzle { Mark }

pub const cotton_rows = screen_height / 2

// The picked puppet's shadow is lighter than the others. Blue and red are easy to tell apart for
// most people who are color-blind.
pub table color_of(mark: Mark, is_picked: Bool, lamp: Lamp) -> Color {
  :light   | _     | :first  => :numbered(223)
  :light   | _     | :second => :numbered(224)
  :shadow  | false | _       => :numbered(233)
  :shadow  | true  | _       => :numbered(240)
  :missing | _     | _       => :numbered(33)
  :stray   | false | _       => :numbered(124)
  :stray   | true  | _       => :numbered(202)
}

pub fn draw(edit frame: Frame, app: App) {
  picked = app.picked_puppet()
  for row in 0..cotton_rows {
    top = screen_height - 1 - 2 * row
    for x in 0..screen_width {
      upper = color_of(mark_at(app, x, top), shades(picked, app.lamp, x, top), app.lamp)
      lower = color_of(mark_at(app, x, top - 1), shades(picked, app.lamp, x, top - 1), app.lamp)

      // Some fonts leave a seam around a block, so a cell of one color is all background.
      frame.put(x, row, if upper == lower { " " } else { "▀" }, Style {
        color: upper,
        background: lower,
      })
    }
  }
}

fn mark_at(app: App, x: Int, y: Int) -> Mark {
  app.game.puzzle.mark(app.game.stage, app.lamp, x, y)
}
