// Winning from the keyboard, and the lamps' turns afterward.
import ../helpers { hard, ordinary }
import ../light { Lamp }
import ./player { Player, down, left, right, story_solution }
import ./screen { question_about, score, squares, status }

test "the quarrel and the embrace can be won from the keyboard" {
  var player = Player.new()
  expect player.press(story_solution).text().count("✓ matched") == 2
  expect player.app.game.is_won()
}

test "README.md's example wins puzzle 2, and says what it shows" {
  var player = Player.new(id: ordinary(2))
  _ = player.press("{down}{down}{right}{right}")
  _ = player.press("2..{right}{right}{right}")
  expect status(player.press("3{down},,,{right}f"))
    == "Bravo! Both scenes are right. Press n for the next puzzle."
  _ = player.press("q")
  expect player.session.has_quit()
}

test "a generated puzzle of six puppets can be won from the keyboard" {
  var player = Player.new(id: ordinary(12))
  _ = player.press("4{down}{down}{right}{right}{right}f5{down}{down}f1{down}....f")
  _ = player.press("3{down}{left}{left}{left}2{right.repeat(33)}6{left.repeat(3)}")
  expect not player.app.game.is_won()
  expect status(player.press(left)) == "Bravo! Both scenes are right. Press n for the next puzzle."
}

// These keys hang the rabbit and the fish of hard 1, which leaves the two that the lamps hide.
const hard_opening = "3{down}{down},{left}f2{down}..{right}{right}f"
const palm_home = "1{left}{left}"
const bird_home = "4f,,,,{left.repeat(3)}"

test "in hard 1, either scene can be matched without the other, and that doesn't win" {
  (keys, lamp) =
    each(("{bird_home}{right}{palm_home}", Lamp.first), ("{palm_home}f{bird_home}", Lamp.second))
  var player = Player.new(id: hard(1))
  frame = player.press(hard_opening + keys)
  expect score(frame, lamp) == "✓ matched" and score(frame, lamp.other()).contains("missing")
  expect not player.app.game.is_won()
  expect status(player.press("q")) == question_about("1 puzzle")
}

test "hard 1 is won by both scenes, and then the lamps take turns and q quits at once" {
  var player = Player.new(id: hard(1))
  frame = player.press(hard_opening + palm_home + bird_home)
  expect status(frame) == "Bravo! Both scenes are right. Press n for the next puzzle."
  for lamp in [Lamp.second, Lamp.first] {
    player.session.advance(2s)
    _ = player.press("")
    expect player.app.lamp == lamp
  }

  _ = player.press("q")
  expect player.session.has_quit()
}

test "the lamps take turns once the puzzle is won, and not before" {
  var player = Player.new()
  player.session.advance(3s)
  quarrel = squares(player.press("v"))
  expect squares(player.press("vv{story_solution}")) == quarrel

  for lamp in [Lamp.second, Lamp.first, Lamp.second] {
    player.session.advance(1900ms)
    _ = player.press("")
    expect player.app.lamp == lamp.other()
    player.session.advance(100ms)
    _ = player.press("")
    expect player.app.lamp == lamp
  }
}
