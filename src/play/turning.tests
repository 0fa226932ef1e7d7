// Turning to another puzzle with n and p, and switching series with s.
import ../helpers { hard, ordinary }
import ./player { Player, down }
import ./screen { question_about, sidebar_lines, status }

test "a puzzle is as it was left when the player comes back to it" {
  var player = Player.new()
  story = player.press("2f{down}1").text()
  second = player.press("5n{down}").text()
  expect second.contains("First lamp") and player.app.game.stage.puppets.size == 3
  expect player.press("p").text() == story
  expect player.press("n").text() == second
}

test "there's no puzzle before the first, or after the last number" {
  (number, key) = each((1, "p"), (Int.max_value(), "n"))
  id = each(ordinary(number), hard(number))
  var player = Player.new(id: id)
  _ = player.press(key)
  expect player.app.id == id
}

test "the hard series has its own titles and casts, and n and p stay in it" {
  var player = Player.new(id: hard(1))
  for (keys, number, size) in [("", 1, 4), ("p", 1, 4), ("nnn", 4, 5), ("nnn", 7, 6)] {
    frame = player.press(keys)
    lines = sidebar_lines(frame)
    expect lines[0] == "Hard {number}" and lines[2..8].count(line => line != "") == size
    expect frame.text().contains("First lamp") and frame.text().contains("Second lamp")
  }

  _ = player.press("q")
  expect player.session.has_quit()
}

test "s opens the other series where it was left, or at its first puzzle" {
  (start, keys, reached) = each(
    (ordinary(1), "s", hard(1)),
    (ordinary(1), "sp", hard(1)),
    (ordinary(1), "spnnn", hard(4)),
    (ordinary(1), "spnnnnnn", hard(7)),
    (ordinary(5), "snns", ordinary(5)),
    (ordinary(5), "snnss", hard(3)),
    (hard(9), "s", ordinary(1)),
    (hard(9), "ss", hard(9)),
    (hard(9), "s2 vss", ordinary(1)),
  )
  var player = Player.new(id: start), afresh = Player.new(id: reached)
  expect player.press(keys).runs() == afresh.press("").runs()
  _ = player.press("q")
  expect player.session.has_quit()
}

test "hard 2 and ordinary 2 are each kept, undone and counted by themselves" {
  var player = Player.new(id: ordinary(2))
  ordinary_flipped = player.press("f").runs()
  hard_flipped = player.press("snf").runs()
  expect status(player.press("q")) == question_about("2 puzzles")
  expect player.press("s").runs() == hard_flipped and player.app.id == hard(2)
  expect player.press("s").runs() == ordinary_flipped
  _ = player.press("usuq")
  expect player.session.has_quit()
}
