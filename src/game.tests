import ./helpers { bar, puzzle_of, stage_of }
import ./stage { Pose }

// The first puppet belongs at spot 12 of the far rail. The second fills most of the middle rail.
fn new_game() -> Game {
  start = stage_of([bar(8, :far, 10), bar(20, :middle, 5)])
  answer = stage_of([bar(8, :far, 12), bar(20, :middle, 5)])
  Game.new(puzzle_of(start, answer))
}

fn Game.pose(self) -> Pose { @stage.puppets[0].pose }

test "a game is won by the move that matches the targets, and then stays won" {
  var game = new_game()
  expect game.play(0, :slide(:right)) == :moved and not game.is_won()
  expect game.play(0, :slide(:right)) == :moved and game.is_won()
  expect game.play(0, :slide(:right)) == :already_won and game.is_won()
}

test "a stride is five slides, or as many as there's room for" {
  var game = new_game()
  expect game.play(0, :slide(:left)) == :moved
  expect game.play(0, :stride(:left)) == :moved and game.pose().left == 4
  expect game.play(0, :stride(:left)) == :moved and game.pose().left == 0
  expect game.play(0, :stride(:left)) == :stayed
}

test "a puppet passes over a rail that's full, and stops at the last one" {
  var game = new_game()
  expect game.play(0, :toward_screen) == :stayed
  expect game.play(0, :toward_lamps) == :moved and game.pose().rail == :near
  expect game.play(0, :toward_lamps) == :stayed
  expect game.play(0, :toward_screen) == :moved and game.pose().rail == :far
}

test "a puppet stops at the next rail if there's room" {
  var game = new_game()
  expect game.play(1, :toward_lamps) == :moved
  expect game.play(1, :toward_screen) == :moved and game.stage.puppets[1].pose.rail == :middle
}

test "a jump changes the rail, the spot and the flip in one move" {
  var game = new_game()
  goal = Pose { rail: :near, left: 12, is_flipped: true }
  expect game.play(0, :jump(goal)) == :moved and game.pose() == goal
  expect game.undo() and game == new_game()
}

test "a jump onto another puppet, past a rail's end or to where it is changes nothing" {
  (rail, left) = each((Rail.middle, 0), (Rail.near, 13), (Rail.far, 10))
  var game = new_game()
  expect game.play(0, :jump(Pose { rail, left })) == :stayed and game == new_game()
}

test "undo goes back through every move that was made, and no others" (moves: List<(Bool, Move)>) {
  var game = new_game(), seen = List<Stage>()
  for (is_second, move) in moves {
    before = game.stage
    if game.play(if is_second { 1 } else { 0 }, move) is :moved { seen.push(before) }
  }

  for stage in reverse seen { expect game.undo() and game.stage == stage }
  expect not game.undo()
}
