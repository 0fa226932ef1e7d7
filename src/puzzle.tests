import ./app { App }
import ./game { Game, Move }
import ./helpers { bar, hard, ordinary, puzzle_of, stage_of }
import ./series { PuzzleId }
import ./solver
import ./stage { Hung, Pose, Rail, Side }

test "missing and stray shadow are told apart, and counted" {
  stage = stage_of([bar(3, :far, 10)])
  puzzle = puzzle_of(stage, stage_of([bar(3, :far, 12)]))
  marks = List.filled_by(7, i => puzzle.mark(stage, :first, 10 + i, 0))
  expect marks == [:light, :stray, :stray, :shadow, :missing, :missing, :light]
  expect puzzle.tally(stage, :second) == Tally { missing: 2, stray: 2 }
}

test "any arrangement with the same outlines wins" {
  start = stage_of([bar(3, :far, 0), bar(5, :far, 30)])
  puzzle = puzzle_of(start, stage_of([bar(3, :middle, 10), bar(5, :middle, 13)]))
  var swapped = stage_of([bar(3, :middle, 15), bar(5, :middle, 10)])
  swapped.flip(0)
  expect puzzle.is_solved_by(swapped) and not puzzle.is_solved_by(start)
}

test "matching by one lamp isn't enough, though it's one square in a corner" {
  // At a rail's end, the dot's shadow is off the screen by one lamp. In the answer, the near bar
  // hides it from both.
  (lamp, end) = each((Lamp.first, 59), (Lamp.second, 0))
  stage = stage_of([bar(1, :far, end), bar(14, :near, 3)])
  puzzle = puzzle_of(stage, stage_of([bar(1, :far, 30), bar(14, :near, 3)]))
  expect puzzle.tally(stage, lamp) == Tally {}
  expect puzzle.tally(stage, lamp.other()) == Tally { stray: 1 }
  expect not puzzle.is_solved_by(stage)
}

test "a puzzle can't start solved, or with the wrong puppets" {
  answer = stage_of([bar(3, :far, 10)])
  expect Puzzle.of(answer, answer) is none
  expect Puzzle.of(stage_of([bar(4, :far, 20)]), answer) is none
  expect Puzzle.of(Stage.new(), answer) is none
}

// The squares that a puppet shades, on the screen or off it. This goes from the puppet to the
// screen by README.md's numbers, where `light.shades` goes the other way.
fn shadow_of(hung: Hung, lamp: Lamp) -> Set<(Int, Int)> {
  (scale, shift) = [(1, 1), (2, 7), (3, 13)][Int(hung.pose.rail)]
  var squares = Set<(Int, Int)>()
  for across in 0..hung.puppet.width {
    spot = if hung.pose.is_flipped { hung.right() - 1 - across } else { hung.pose.left + across }
    left = spot * scale + if lamp is :first { shift } else { -shift }
    for up in 0..40 {
      if not hung.puppet.is_solid(across, up) { continue }
      for x in left..left + scale {
        for y in up * scale..(up + 1) * scale { squares.add((x, y)) }
      }
    }
  }

  squares
}

// Measures a generated answer against NOTES.md, with none of the generator's own sums.
fn expect_fair(number: series.Number) {
  answer = series.puzzle_at(ordinary(number)).answer.puppets
  expect Set.of(answer.map(hung => hung.pose.rail)).size == 3

  scenes = Lamp.all.map(lamp => answer.map(hung => shadow_of(hung, lamp)))
  var untangled = 0
  for index in 0..answer.size {
    area = scenes[0][index].size
    var alone = List<Int>(), merged = List<Int>()
    for shadows in scenes {
      layers = on_screen(shadows[index]).map(square => shadows.count(shadow => shadow.has(square)))
      alone.push(layers.count(count => count == 1))
      merged.push(layers.count(count => count > 1))
    }

    expect alone.any(count => count * 3 >= area * 2) and alone.all(count => count * 5 >= area)
    if merged.all(count => count * 3 < area) { untangled += 1 }
  }

  expect untangled <= 2
}

test "in the first generated answers, every puppet shows, and most are tangled" {
  expect_fair(each(2..=30))
}

test "the same goes for any later answer" (number: series.Number) {
  if number > 1 { expect_fair(number) }
}

// Measures a hard answer against NOTES.md, with none of the generator's own sums.
fn expect_hard(number: series.Number) {
  puzzle = series.puzzle_at(hard(number))
  answer = puzzle.answer.puppets
  expect Set.of(answer.map(hung => hung.pose.rail)).size == 3

  var findable = Set<Int>()
  for lamp in Lamp.all {
    shadows = answer.map(hung => shadow_of(hung, lamp))
    var hidden = List<Int>()
    for index, shadow in shadows {
      layers = on_screen(shadow).map(square => shadows.count(other => other.has(square)))
      if layers.count(count => count == 1) * 3 >= shadow.size * 2 { findable.add(index) }
      if layers.count(count => count > 1) == shadow.size { hidden.push(index) }
      expect (puzzle.hiding_lamp(index) == lamp) == hidden.has(index)
    }

    expect hidden.any(index => can_move_unseen(puzzle.answer, index, lamp))
  }

  expect findable.size == answer.size
}

fn on_screen(shadow: Set<(Int, Int)>) -> List<(Int, Int)> {
  shadow.keys().filter(((x, y)) => 0 <= x < 60 and y < 40)
}

fn outline(stage: Stage, lamp: Lamp) -> Set<(Int, Int)> {
  Set.of(stage.puppets.flat_map(hung => on_screen(shadow_of(hung, lamp))))
}

// Says whether this puppet can hang somewhere that keeps this lamp's outline, and not the other's.
fn can_move_unseen(answer: Stage, index: Size, lamp: Lamp) -> Bool {
  target = outline(answer, lamp)
  other_target = outline(answer, lamp.other())
  var moved = copy answer
  for rail in Rail.all {
    for left in 0..rail.length {
      for is_flipped in [false, true] {
        if not moved.rehang(index, Pose { rail, left, is_flipped }) { continue }
        if not target.has_all(shadow_of(moved.puppets[index], lamp)) { continue }
        if outline(moved, lamp) == target and outline(moved, lamp.other()) != other_target {
          return true
        }
      }
    }
  }

  false
}

test "in hard 1 to 100, each lamp hides a puppet, all can be found, and neither scene is enough" {
  set_time_limit(120s)
  expect_hard(each(1..=100))
}

test "the same goes for any later hard puzzle" (number: series.Number) {
  set_time_limit(120s)
  expect_hard(number)
}

// Tries to bring a puppet to a pose with the player's moves, and says whether it got there.
fn bring(edit game: Game, index: Size, goal: Pose) -> Bool {
  for _ in 0..100 {
    pose = game.stage.puppets[index].pose
    if pose == goal { return true }
    outcome = if pose.rail != goal.rail {
      game.play(index, if Int(pose.rail) < Int(goal.rail) { :toward_lamps } else { :toward_screen })
    } else if pose.left != goal.left {
      game.play(index, :slide(if pose.left < goal.left { :right } else { :left }))
    } else {
      game.play(index, :flip)
    }

    if outcome is not :moved { return false }
  }

  false
}

// Slides the puppets that hang where `goal` should be until they're clear of it.
fn clear_the_way(edit game: Game, index: Size, goal: Hung) {
  for other in 0..game.stage.puppets.size {
    for side in Side.all {
      while other != index and is_in_way(game.stage.puppets[other], goal) {
        if game.play(other, :slide(side)) is not :moved { break }
      }
    }
  }
}

fn is_in_way(hung: Hung, goal: Hung) -> Bool {
  hung.pose.rail == goal.pose.rail
    and hung.pose.left < goal.right()
    and goal.pose.left < hung.right()
}

// Plays as someone who knows the answer would, filling the rails from the lamps outward.
fn can_be_won(id: PuzzleId) -> Bool {
  var game = Game.new(series.puzzle_at(id))
  answer = copy game.puzzle.answer.puppets
  for rail in reverse Rail.all {
    for index, goal in answer {
      if goal.pose.rail != rail { continue }
      clear_the_way(edit game, index, goal)
      _ = bring(edit game, index, goal.pose)
    }
  }

  game.is_won()
}

test "the first generated puzzles can be won with the player's moves" {
  expect can_be_won(ordinary(each(2..=60)))
}

test "so can any later one" (number: series.Number) {
  if number > 1 { expect can_be_won(ordinary(number)) }
}

test "the player in the proof wins, whatever was played before" (
  number: series.Number,
  moves: List<(u8, Move)>,
) {
  var app = App.new(each(ordinary(max(number, 2)), hard(number)))
  for (choice, move) in moves {
    app.pick(choice % 6)
    app.play(move)
  }

  solver.win(edit app, app.game.puzzle.answer)
  expect app.game.is_won()
}

test "the first hard puzzles don't start won, and the player in the proof wins them" {
  var app = App.new(hard(each(1..=20)))
  expect not app.game.is_won()
  solver.win(edit app, app.game.puzzle.answer)
  expect app.game.is_won()
}
