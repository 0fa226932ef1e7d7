// The key h.
import ../helpers { hard, ordinary }
import ../light { Lamp }
import ./player { Player, down }
import ./screen { status }

test "a hint names the answer's rail in the puzzle that's open, wherever the puppet is now" {
  var player = Player.new(id: ordinary(11))
  _ = player.press("hn")
  hints = [
    "giraffe on the middle",
    "moon on the far",
    "kite on the middle",
    "rabbit on the near",
    "dog on the near",
    "fish on the far",
  ]

  for index, hint in hints {
    expect status(player.press("{index + 1}h")) == "Try the {hint} rail."
    expect status(player.press("{down}h")) == "Try the {hint} rail."
  }

  // If it stayed, it would be read as a hint about the next puppet.
  expect status(player.press("\t")).starts_with("Cover")
}

test "a hard hint also names the lamp that hides the puppet, and each lamp is named for some" {
  var player = Player.new(id: hard(each(1..=10))), named = Set<Lamp>()
  puzzle = player.app.game.puzzle
  for index, hung in puzzle.start.puppets {
    var hint = "Try the {hung.puppet.name} on the {puzzle.place_of(index).rail.name} rail."
    if puzzle.hiding_lamp(index) is some(lamp) {
      hint += if lamp is :first {
        " The first lamp hides it."
      } else {
        " The second lamp hides it."
      }

      named.add(lamp)
    }

    expect status(player.press("{index + 1}h")) == hint
    expect status(player.press("{down} h")) == hint
  }

  expect named.size == 2
}

test "no ordinary hint speaks of a lamp, though the story hides the heart and the bolt" {
  var player = Player.new(id: ordinary(each(1..=10)))
  for index in 0..player.app.game.stage.puppets.size {
    hint = status(player.press("{index + 1}h"))
    expect hint.ends_with(" rail.") and not hint.contains("lamp")
  }
}
