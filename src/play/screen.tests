// Reads a frame as a player would, for the tests in this folder. The rows and columns are written
// out here, and aren't taken from the code that draws.
import extra/tui { Color, Frame }
import ../light { Lamp }
import ../puzzle { Mark }

// The text in some columns of one row.
pub fn text_at(frame: Frame, row: Int, column: Int, width: Int) -> Text {
  line = frame.text().lines()[row].pad_end(80)
  line.char_list()[column..column + width].map(char => "{char}").join("")
}

pub fn all_words(frame: Frame) -> Text { frame.text().words().list().join(" ") }

// The colors of the cotton's squares as a player sees them, by rows from the top.
pub fn squares(frame: Frame) -> List<List<Color>> {
  var lines = List<List<Color>>()
  for runs in frame.runs()[..20] {
    var upper = List<Color>(), lower = List<Color>()
    for run in runs {
      for char in run.text.chars {
        upper.push(if char == '▀' { run.style.color } else { run.style.background })
        lower.push(run.style.background)
      }
    }

    lines.append([copy upper[..60], copy lower[..60]])
  }

  lines
}

pub table mark_shown(color: Color) -> Mark? {
  :numbered(223) or :numbered(224) => :light
  :numbered(233) or :numbered(240) => :shadow
  :numbered(33)                    => :missing
  :numbered(124) or :numbered(202) => :stray
  :white                           => :light
  :black or :numbered(8)           => :shadow
  :blue                            => :missing
  :red or :magenta                 => :stray
  else                             => none
}

pub fn is_lighter(color: Color) -> Bool {
  color is :numbered(240) | :numbered(202) | :numbered(8) | :magenta
}

// The plan of the rails, without the scores beside it.
pub fn rails(frame: Frame) -> List<Text> {
  [text_at(frame, 20, 0, 60), text_at(frame, 21, 15, 30), text_at(frame, 22, 20, 20)]
}

// How a rail begins, if it's bare for some columns and then has this bar.
pub fn bar_after(bare: Size, bar: Str) -> Text { "─".repeat(bare) + bar }

// The words in a lamp's corner, below its title.
pub fn score(frame: Frame, lamp: Lamp) -> Text {
  column = if lamp is :first { 0 } else { 46 }
  corner = text_at(frame, 22, column, 14) + text_at(frame, 23, column, 14)
  corner.words().list().join(" ")
}

pub fn scores(frame: Frame) -> Text { "{score(frame, :first)}, {score(frame, :second)}" }

// The sidebar's lines above the keys.
pub fn sidebar_lines(frame: Frame) -> List<Text> {
  List.filled_by(14, row => copy text_at(frame, row, 61, 19).trim())
}

// The words of the sidebar's status, joined again. They go from row `top` down to the keys, and
// begin a row lower under a title of two lines.
pub fn status(frame: Frame, top: Size = 9) -> Text { sidebar_lines(frame)[top..].join(" ").trim() }

// The rest of the screen, by rows.
pub fn all_but_status(frame: Frame, top: Size) -> List<Text> {
  List.filled_by(24, row => text_at(frame, row, 0, if top <= row < 14 { 61 } else { 80 }))
}

// The status when there's nothing else to say.
pub const usual_words = "Cover the missing shadow, with none astray, by both lamps at once."

pub fn question_about(puzzles: Str) -> Text {
  "{puzzles} under way will be lost. Press y to quit, or another key to stay."
}
