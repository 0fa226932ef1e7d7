// Draws the cotton screen. A terminal's cell holds two of its squares, one above the other.
import extra/tui { Color, Frame, Style }
import ./app { App }
import ./light { Lamp, screen_height, screen_width, shades }
import ./puzzle { Mark }
import ./stage { Hung }

pub const cotton_rows = screen_height / 2

// The picked puppet's shadow is lighter than the others. Blue and red are easy to tell apart for
// most people who are color-blind.
pub table color_of(mark: Mark, is_picked: Bool, lamp: Lamp) -> Color {
  :light   | _     | :first  => :numbered(223)
  :light   | _     | :second => :numbered(224)
  :shadow  | false | _       => :numbered(233)
  :shadow  | true  | _       => :numbered(240)
  :missing | _     | _       => :numbered(33)
  :stray   | false | _       => :numbered(124)
  :stray   | true  | _       => :numbered(202)
}

pub fn draw(edit frame: Frame, app: App) {
  is_plain = app.look is :target or app.game.is_won()
  highlighted = if is_plain { none } else { some(app.picked_puppet()) }
  for row in 0..cotton_rows {
    top = screen_height - 1 - 2 * row
    for x in 0..screen_width {
      upper = color_at(app, highlighted, x, top)
      lower = color_at(app, highlighted, x, top - 1)

      // Some fonts leave a seam around a block, so a cell of one color is all background.
      frame.put(x, row, if upper == lower { " " } else { "▀" }, Style {
        color: upper,
        background: lower,
      })
    }
  }
}

fn mark_at(app: App, x: Int, y: Int) -> Mark {
  mark = app.game.puzzle.mark(app.game.stage, app.lamp, x, y)
  match app.look {
    :compared => mark
    :target => if mark is :shadow | :missing { :shadow } else { :light }
    :shadow => if mark is :shadow | :stray { :shadow } else { :light }
  }
}

fn color_at(app: App, highlighted: Hung?, x: Int, y: Int) -> Color {
  is_picked = highlighted is some(hung) and shades(hung, app.lamp, x, y)
  color_of(mark_at(app, x, y), is_picked, app.lamp)
}
