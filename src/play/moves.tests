// Picking puppets, moving them and restarting.
import ../game { Move }
import ../helpers { ordinary }
import ../stage { Pose }
import ./player { Player, down, left, right, story_solution, up }
import ./screen { bar_after, rails, status, usual_words }

test "Tab goes around the puppets, and a number that no puppet has does nothing" {
  (keys, picked) = each(("\t", 1), ("\x1b[Z", 4), ("5\t", 0), ("36", 2))
  var player = Player.new()
  _ = player.press(keys)
  expect player.app.picked == picked
}

test "the keys move the puppet that's picked" {
  var player = Player.new()
  _ = player.press("4{right}{right}{left}f")
  expect player.app.picked_puppet().pose == Pose { rail: :middle, left: 17, is_flipped: true }
  _ = player.press(",,\x1b[1;2C{down}")
  expect player.app.picked_puppet().pose == Pose { rail: :near, left: 7, is_flipped: true }
  _ = player.press(up)
  expect player.app.picked_puppet().pose.rail == :middle
}

test "each key makes its one move, and changes nothing else" {
  (key, move) = each(
    (left, Move.slide(:left)),
    (right, Move.slide(:right)),
    (",", Move.stride(:left)),
    (".", Move.stride(:right)),
    ("\x1b[1;2D", Move.stride(:left)),
    ("\x1b[1;2C", Move.stride(:right)),
    (up, Move.toward_screen),
    (down, Move.toward_lamps),
    ("f", Move.flip),
  )
  var player = Player.new(id: ordinary(2))
  _ = player.press("2{down}")
  var expected = copy player.app
  expected.play(move)
  _ = player.press(key)
  expect player.app == expected and expected.notice is none
}

test "of two spots that are just as close, a change of rail takes the one on the left" {
  var player = Player.new(id: ordinary(2))
  expect rails(player.press(right.repeat(3)))[0].starts_with(bar_after(10, "[ 1  ]"))
  expect rails(player.press(down))[1].starts_with(bar_after(3, "[ 1  ]"))
}

test "a won puzzle can be restarted, and a restart can be undone" {
  var player = Player.new()
  at_first = player.press("2").text()
  _ = player.press(story_solution)
  expect player.press("rr").text() == at_first
  _ = player.press("u")
  expect player.app.game.is_won()
}

test "a restart that changes nothing leaves nothing new to undo" {
  var player = Player.new(id: ordinary(2))
  expect status(player.press("ru")) == "There's nothing to undo."
  frame = player.press("ffru")
  expect status(frame) == usual_words and rails(frame)[0].contains("< 1  >")
}
