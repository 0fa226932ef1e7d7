// Draws the cotton screen. A terminal's cell holds two of its squares, one above the other.
import colors { ColorSupport }
import extra/tui { Color, Frame, Run, Style }
import ./app { App }
import ./light { Lamp, screen_height, screen_width, shades }
import ./puzzle { Mark }
import ./stage { Hung }

pub const cotton_rows = screen_height / 2

// `is_picked` says that the picked puppet shades it.
data Square { mark: Mark, is_picked: Bool = false }

pub fn draw(edit frame: Frame, app: App, palette: ColorSupport) {
  shows_pick = app.look is not :target and not app.game.is_won()
  highlighted = if shows_pick { some(app.picked_puppet()) } else { none }
  for row in 0..cotton_rows {
    top = screen_height - 1 - 2 * row
    for x in 0..screen_width {
      upper = square_at(app, highlighted, x, top)
      lower = square_at(app, highlighted, x, top - 1)
      run = cell(upper, lower, app.lamp, palette)
      frame.put(x, row, run.text, run.style)
    }
  }
}

// One cell with this mark, for a legend.
pub fn swatch(mark: Mark, palette: ColorSupport, is_picked: Bool = false) -> Run {
  square = Square { mark, is_picked }
  cell(square, square, :first, palette)
}

fn square_at(app: App, highlighted: Hung?, x: Int, y: Int) -> Square {
  compared = app.game.puzzle.mark(app.game.stage, app.lamp, x, y)
  mark: Mark = match app.look {
    :compared => compared
    :target => if compared is :shadow | :missing { :shadow } else { :light }
    :shadow => if compared is :shadow | :stray { :shadow } else { :light }
  }

  Square { mark, is_picked: highlighted is some(hung) and shades(hung, app.lamp, x, y) }
}

fn cell(upper: Square, lower: Square, lamp: Lamp, palette: ColorSupport) -> Run {
  (color, background) = match palette {
    :plain | :no_color => return Run { text: glyph(upper.mark, lower.mark) }
    :ansi16 => (basic_color(upper.mark, upper.is_picked), basic_color(lower.mark, lower.is_picked))
    :ansi256 | :true_color =>
      (rich_color(upper.mark, upper.is_picked, lamp), rich_color(lower.mark, lower.is_picked, lamp))
  }

  // Some fonts leave a seam around a block, so a cell of one color is all background.
  Run { text: if color == background { " " } else { "▀" }, style: Style { color, background } }
}

// In any palette, cells that look alike have the same marks in the same halves. So a right square
// can't be taken for a wrong one, nor a wrong one for anything else.
pub proof fn cell_tells_both_marks(
  upper: Square,
  lower: Square,
  lamp: Lamp,
  palette: ColorSupport,
) {
  claim every other_upper: Square, other_lower: Square, other_lamp: Lamp {
    if cell(upper, lower, lamp, palette) == cell(other_upper, other_lower, other_lamp, palette) {
      upper.mark == other_upper.mark and lower.mark == other_lower.mark
    }
  }
}

// The picked puppet's shadow is lighter than the others. Blue and red are easy to tell apart for
// most people who are color-blind.
table rich_color(mark: Mark, is_picked: Bool, lamp: Lamp) -> Color {
  :light   | _     | :first  => :numbered(223)
  :light   | _     | :second => :numbered(224)
  :shadow  | false | _       => :numbered(233)
  :shadow  | true  | _       => :numbered(240)
  :missing | _     | _       => :numbered(33)
  :stray   | false | _       => :numbered(124)
  :stray   | true  | _       => :numbered(202)
}

// Rounding the colors above to the nearest of 16 would make the cotton as red as stray shadow.
table basic_color(mark: Mark, is_picked: Bool) -> Color {
  :light   | _     => :white
  :shadow  | false => :black
  :shadow  | true  => :numbered(8)
  :missing | _     => :blue
  :stray   | false => :red
  :stray   | true  => :magenta
}

// Without colors, missing shadow is dots, and stray shadow is a cross or a stroke, each in its own
// half of the cell.
table glyph(upper: Mark, lower: Mark) -> Str {
  :light   | :light   => " "
  :shadow  | :light   => "▀"
  :light   | :shadow  => "▄"
  :shadow  | :shadow  => "█"
  :missing | :missing => "░"
  :missing | :light   => "⠑"
  :light   | :missing => "⢄"
  :missing | :shadow  => "⠛"
  :shadow  | :missing => "⣤"
  :stray   | :stray   => "x"
  :stray   | :light   => "ˣ"
  :light   | :stray   => "ₓ"
  :stray   | :shadow  => "⁺"
  :shadow  | :stray   => "₊"
  :stray   | :missing => "!"
  :missing | :stray   => "¡"
}
