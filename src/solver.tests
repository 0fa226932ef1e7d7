import ./game { Game }
import ./helpers { hard, ordinary }
import ./puzzle { answer_of }
import ./series { PuzzleId }
import ./stage { Rail, Side }

test "the player in the proof wins, whatever was played before" (
  number: series.Number,
  moves: List<(u8, Move)>,
) {
  var app = App.new(each(ordinary(max(number, 2)), hard(number)))
  for (choice, move) in moves {
    app.pick(choice % 6)
    app.play(move)
  }

  win(edit app, answer_of(app.game.puzzle))
  expect app.game.is_won()
}

test "the first hard puzzles don't start won, and the player in the proof wins them" {
  var app = App.new(hard(each(1..=20)))
  expect not app.game.is_won()
  win(edit app, answer_of(app.game.puzzle))
  expect app.game.is_won()
}

// Tries to bring a puppet to a pose with the player's moves, and says whether it got there.
fn try_to_reach(edit game: Game, index: Size, goal: Pose) -> Bool {
  for _ in 0..100 {
    pose = game.stage.puppets[index].pose
    if pose == goal { return true }
    outcome = if pose.rail != goal.rail {
      game.play(index, if Int(pose.rail) < Int(goal.rail) { :toward_lamps } else { :toward_screen })
    } else if pose.left != goal.left {
      game.play(index, :slide(if pose.left < goal.left { :right } else { :left }))
    } else {
      game.play(index, :flip)
    }

    if outcome is not :moved { return false }
  }

  false
}

fn is_in_way(hung: Hung, goal: Hung) -> Bool {
  hung.pose.rail == goal.pose.rail
    and hung.pose.left < goal.right()
    and goal.pose.left < hung.right()
}

// Slides the puppets that hang where `goal` should be until they're clear of it.
fn slide_aside(edit game: Game, index: Size, goal: Hung) {
  for other in 0..game.stage.puppets.size {
    for side in Side.all {
      while other != index and is_in_way(game.stage.puppets[other], goal) {
        if game.play(other, :slide(side)) is not :moved { break }
      }
    }
  }
}

// Plays as someone who knows the answer would, filling the rails from the lamps outward.
//
// The proof says that some way wins. This adds that the plain way wins an ordinary puzzle from its
// start: in one pass, with no parking on other rails, and at most 100 moves to each place. It
// shares no code with solver.stet, so it also checks the moves without the proof's help.
fn is_won_by_plain_play(id: PuzzleId) -> Bool {
  var game = Game.new(series.puzzle_at(id))
  answer = answer_of(game.puzzle).puppets
  for rail in reverse Rail.all {
    for index, goal in answer {
      if goal.pose.rail != rail { continue }
      slide_aside(edit game, index, goal)
      _ = try_to_reach(edit game, index, goal.pose)
    }
  }

  game.is_won()
}

test "the first generated puzzles can be won with the player's moves" {
  expect is_won_by_plain_play(ordinary(each(2..=60)))
}

test "so can any later one" (number: series.Number) {
  if number > 1 { expect is_won_by_plain_play(ordinary(number)) }
}
