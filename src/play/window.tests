// How the game fits a window. Quitting from a small one is in quitting.tests.
import extra/tui { Frame }
import ../app { App }
import ../backstage
import ../cotton
import ../helpers { ordinary }
import ../series { PuzzleId }
import ../sidebar
import ./player { Player, down, keys_for }
import ./screen { text_at }

// Which cells of a frame have anything on them.
fn inked_cells(frame: Frame) -> List<(Int, Int)> {
  var cells = List<(Int, Int)>()
  for row, line in frame.text().lines() {
    for column, char in line.char_list() {
      if char != ' ' { cells.push((column, row)) }
    }
  }

  cells
}

test "in any puzzle, nothing is cut off by the window, and no part draws over another" (
  id: PuzzleId,
  choices: List<u8>,
) {
  set_time_limit(120s)
  var player = Player.new(id: id)
  _ = player.press(keys_for(choices) + each("", "rfq"))

  // A frame drops what doesn't fit, so each part gets one of its own with room to spare.
  var parts = List.filled(3, Frame.new((120, 40)))
  cotton.draw(edit parts[0], player.app, :plain)
  backstage.draw(edit parts[1], player.app, :plain, top: cotton.cotton_rows)
  sidebar.draw(edit parts[2], player.app, each(:plain, :ansi256))

  cells = parts.flat_map(part => inked_cells(part))
  expect cells.filter(((column, row)) => column >= 80 or row >= 24) == []
  expect Set.of(cells).size == cells.size

  // The sidebar draws these first, so it would show if the rest of it drew over them.
  expect [20, 21, 22].map(row => text_at(parts[2], row, 61, 19))
    == ["far    ×1 shift 1  ", "middle ×2 shift 7  ", "near   ×3 shift 13 "]
}

test "in a larger window, the whole theater is in the middle" {
  var snug = Player.new(), roomy = Player.new((101, 31))
  large = roomy.press("2f{down}").text()
  small = snug.press("2f{down}").text()
  for row, line in small.lines() {
    indented = " ".repeat(10) + line
    expect large.lines()[3 + row].trim_end() == indented.trim_end()
  }
}

test "a window that's too small says so, and takes no moves that can't be seen" {
  var player = Player.new(each((79, 24), (80, 23)))
  expect player.press("f").text().contains("80 by 24")
  expect player.app.game.stage == player.app.game.puzzle.start
  _ = player.press("q")
  expect player.session.has_quit()
}

test "s doesn't switch in a window that's too small" {
  var player = Player.new(each((79, 24), (80, 23)))
  _ = player.press("s")
  expect player.app.id == ordinary(1)
}

test "a hangs nothing in a window that's too small" {
  var player = Player.new((50, 10), ordinary(2))
  _ = player.press("a")
  player.session.resize((80, 24))
  expect player.press("").text().contains("a hang") and player.app == App.new(ordinary(2))
}
