// The sidebar, from the top down. Its notices are in notices.tests, hints.tests and hanging.tests.
import colors { ColorSupport }
import extra/tui { Color }
import ../helpers { hard, ordinary }
import ./player { Player, down, right, story_solution, up }
import ./screen { question_about, sidebar_lines, status, text_at }

test "a long puzzle number is shown in full" {
  number = each(999_999_999_999, 1_799_356_701_123, Int.max_value())
  var player = Player.new(id: ordinary(number))
  expect player.press("").text().lines()[0].trim_end().ends_with(" {number}")
}

test "an ordinary number takes the place of the word Puzzle from 13 digits on" {
  (number, title) =
    each((999_999_999_999, "Puzzle 999999999999"), (1_000_000_000_000, "1000000000000"))
  var player = Player.new(id: ordinary(number))
  expect sidebar_lines(player.press(""))[..2] == [title, "shadow and target"]
}

test "a hard number takes a line of its own from 15 digits on" {
  (number, first, second) = each(
    (99_999_999_999_999, "Hard 99999999999999", "shadow and target"),
    (100_000_000_000_000, "Hard", "100000000000000"),
    (Int.max_value(), "Hard", "9223372036854775807"),
  )
  var player = Player.new(id: hard(number))
  expect sidebar_lines(player.press(""))[..2] == [first, second]
}

test "under a title of two lines, the rest of the sidebar is whole" {
  (keys, words) = each(
    ("n", "lighter = picked Cover the missing shadow, with none astray, by both lamps at once."),
    ("u", "lighter = picked There's nothing to undo."),
    ("5a", "lighter = picked Move the boat aside with ←→↑↓ to hang the rabbit."),
    ("fq", question_about("1 puzzle")),
  )
  var player = Player.new(id: hard(Int.max_value()))
  frame = player.press(keys)
  lines = sidebar_lines(frame)
  expect lines[..3] == ["Hard", "9223372036854775807", "shadow and target"]
  for index, hung in player.app.game.stage.puppets {
    expect lines[3 + index].trim_prefix("▸") == "{index + 1} {hung.puppet.name.pad_end(8)} far"
  }

  expect status(frame) == words
}

test "the sidebar names what the screen shows" {
  (keys, caption) =
    each(("", "shadow and target"), ("v", "the target alone"), ("vv", "your shadow alone"))
  var player = Player.new()
  expect player.press(keys).text().contains(caption)
}

test "the sidebar lists the cast, and points to the puppet that's picked" {
  var player = Player.new()
  text = player.press("4").text()
  expect text.contains("Puzzle 1") and text.contains(" 1 woman    far")
  expect text.contains("▸4 heart    middle")
}

test "with colors, the sidebar says whose the lighter shadow is, beside its two colors" {
  (palette, right_color, stray_color) = each(
    (ColorSupport.ansi16, Color.numbered(8), Color.magenta),
    (ColorSupport.ansi256, Color.numbered(240), Color.numbered(202)),
    (ColorSupport.true_color, Color.numbered(240), Color.numbered(202)),
  )
  var player = Player.new(id: ordinary(each(1, 12)))
  player.palette = palette
  frame = player.press("")
  expect text_at(frame, 8, 61, 19) == "   lighter = picked"
  backgrounds = frame.runs()[8].flat_map(run => run.text.char_list().map(_ => run.style.background))
  expect backgrounds[61..63] == [right_color, stray_color]
}

test "without colors, nothing speaks of a lighter shadow" {
  var player = Player.new()
  player.palette = each(:plain, :no_color)
  expect not player.press("").text().contains("lighter")
}

test "the sidebar says how things stand" {
  (keys, words) = each(
    ("", "Cover the missing shadow, with none astray, by both lamps at once."),
    (up, "There's no room for the woman that way."),
    ("3{down}", "By this lamp, the bolt's shadow misses the screen."),
    ("3{down}{down}{down} ", "By this lamp, the bolt's shadow misses the screen."),
    (
      story_solution,
      "Bravo! Both scenes are right. Press n for the next puzzle, or s for the hard series.",
    ),
    ("{story_solution}f", "This one is won. Press n for the next puzzle, or r to play it again."),
    ("4h", "Try the heart on the near rail."),
    ("4h\th", "Try the tree on the far rail."),
    ("fuu", "There's nothing to undo."),
  )
  var player = Player.new()
  expect status(player.press(keys)) == words
}

test "it points to the other lamp when only this one's scene is right" {
  // A square too far to the right, the bolt is still inside the heart by the second lamp.
  var player = Player.new()
  _ = player.press(story_solution.replace("1{up}", "1{up}3{right}"))
  expect status(player.press(" ")) == "This scene is right. Now look by the other lamp."
  expect status(player.press(" ")).starts_with("Cover") and not player.app.game.is_won()
}

test "a shadow is only said to miss the screen by the lamp that pushes it off" {
  var player = Player.new(id: ordinary(12))
  expect status(player.press("2{down}{down},")).starts_with("Cover")
  expect status(player.press(" ")) == "By this lamp, the moon's shadow misses the screen."
}

test "the sidebar lists the keys" {
  (id, keys) = each((ordinary(12), ""), (hard(Int.max_value()), "5a"))
  var player = Player.new(id: id)
  frame = player.press(keys)
  expect [14, 15, 16, 17, 18, 19, 23].map(row => text_at(frame, row, 61, 19)) == [
    "←→ slide  , . by 5 ",
    "↑↓ rail   f flip   ",
    "Tab pick  s series ",
    "Space lamp  a hang ",
    "u undo    r restart",
    "v view    h hint   ",
    "n p puzzle  q quit ",
  ]
}
