import ./app { App }
import ./game { Game, Move }
import ./helpers { bar, hard, ordinary, puzzle_of, stage_of }
import ./series { PuzzleId }
import ./solver
import ./stage { Hung, Rail, Side }

// The whole answer, for other modules' tests. The game can only ask about one puppet at a time.
pub fn answer_of(puzzle: Puzzle) -> Stage { puzzle.answer }

test "missing and stray shadow are told apart, and counted" {
  stage = stage_of([bar(3, :far, 10)])
  puzzle = puzzle_of(stage, stage_of([bar(3, :far, 12)]))
  marks = List.filled_by(7, i => puzzle.mark(stage, :first, 10 + i, 0))
  expect marks == [:light, :stray, :stray, :shadow, :missing, :missing, :light]
  expect puzzle.tally(stage, :second) == Tally { missing: 2, stray: 2 }
}

test "any arrangement with the same outlines wins" {
  start = stage_of([bar(3, :far, 0), bar(5, :far, 30)])
  puzzle = puzzle_of(start, stage_of([bar(3, :middle, 10), bar(5, :middle, 13)]))
  var swapped = stage_of([bar(3, :middle, 15), bar(5, :middle, 10)])
  swapped.flip(0)
  expect puzzle.is_solved_by(swapped) and not puzzle.is_solved_by(start)
}

test "matching by one lamp isn't enough, though it's one square in a corner" {
  // At a rail's end, the dot's shadow is off the screen by one lamp. In the answer, the near bar
  // hides it from both.
  (lamp, end) = each((Lamp.first, 59), (Lamp.second, 0))
  stage = stage_of([bar(1, :far, end), bar(14, :near, 3)])
  puzzle = puzzle_of(stage, stage_of([bar(1, :far, 30), bar(14, :near, 3)]))
  expect puzzle.tally(stage, lamp) == Tally {}
  expect puzzle.tally(stage, lamp.other()) == Tally { stray: 1 }
  expect not puzzle.is_solved_by(stage)
}

test "a puzzle can't start solved, or with the wrong puppets" {
  answer = stage_of([bar(3, :far, 10)])
  expect Puzzle.of(answer, answer) is none
  expect Puzzle.of(stage_of([bar(4, :far, 20)]), answer) is none
  expect Puzzle.of(Stage.new(), answer) is none
}

// Tries to bring a puppet to a pose with the player's moves, and says whether it got there.
fn bring(edit game: Game, index: Size, goal: Pose) -> Bool {
  for _ in 0..100 {
    pose = game.stage.puppets[index].pose
    if pose == goal { return true }
    outcome = if pose.rail != goal.rail {
      game.play(index, if Int(pose.rail) < Int(goal.rail) { :toward_lamps } else { :toward_screen })
    } else if pose.left != goal.left {
      game.play(index, :slide(if pose.left < goal.left { :right } else { :left }))
    } else {
      game.play(index, :flip)
    }

    if outcome is not :moved { return false }
  }

  false
}

// Slides the puppets that hang where `goal` should be until they're clear of it.
fn clear_the_way(edit game: Game, index: Size, goal: Hung) {
  for other in 0..game.stage.puppets.size {
    for side in Side.all {
      while other != index and is_in_way(game.stage.puppets[other], goal) {
        if game.play(other, :slide(side)) is not :moved { break }
      }
    }
  }
}

fn is_in_way(hung: Hung, goal: Hung) -> Bool {
  hung.pose.rail == goal.pose.rail
    and hung.pose.left < goal.right()
    and goal.pose.left < hung.right()
}

// Plays as someone who knows the answer would, filling the rails from the lamps outward.
fn can_be_won(id: PuzzleId) -> Bool {
  var game = Game.new(series.puzzle_at(id))
  answer = copy game.puzzle.answer.puppets
  for rail in reverse Rail.all {
    for index, goal in answer {
      if goal.pose.rail != rail { continue }
      clear_the_way(edit game, index, goal)
      _ = bring(edit game, index, goal.pose)
    }
  }

  game.is_won()
}

test "the first generated puzzles can be won with the player's moves" {
  expect can_be_won(ordinary(each(2..=60)))
}

test "so can any later one" (number: series.Number) {
  if number > 1 { expect can_be_won(ordinary(number)) }
}

test "the player in the proof wins, whatever was played before" (
  number: series.Number,
  moves: List<(u8, Move)>,
) {
  var app = App.new(each(ordinary(max(number, 2)), hard(number)))
  for (choice, move) in moves {
    app.pick(choice % 6)
    app.play(move)
  }

  solver.win(edit app, app.game.puzzle.answer)
  expect app.game.is_won()
}

test "the first hard puzzles don't start won, and the player in the proof wins them" {
  var app = App.new(hard(each(1..=20)))
  expect not app.game.is_won()
  solver.win(edit app, app.game.puzzle.answer)
  expect app.game.is_won()
}
