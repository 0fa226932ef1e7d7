import ./helpers { bar, puzzle_of, stage_of }

// The whole answer, for other modules' tests. The game can only ask about one puppet at a time.
pub fn answer_of(puzzle: Puzzle) -> Stage { puzzle.answer }

test "missing and stray shadow are told apart, and counted" {
  stage = stage_of([bar(3, :far, 10)])
  puzzle = puzzle_of(stage, stage_of([bar(3, :far, 12)]))
  marks = List.filled_by(7, i => puzzle.mark(stage, :first, 10 + i, 0))
  expect marks == [:light, :stray, :stray, :shadow, :missing, :missing, :light]
  expect puzzle.tally(stage, :second) == Tally { missing: 2, stray: 2 }
}

test "any arrangement with the same outlines wins" {
  start = stage_of([bar(3, :far, 0), bar(5, :far, 30)])
  puzzle = puzzle_of(start, stage_of([bar(3, :middle, 10), bar(5, :middle, 13)]))
  var swapped = stage_of([bar(3, :middle, 15), bar(5, :middle, 10)])
  swapped.flip(0)
  expect puzzle.is_solved_by(swapped) and not puzzle.is_solved_by(start)
}

test "matching by one lamp isn't enough, though it's one square in a corner" {
  // At a rail's end, the dot's shadow is off the screen by one lamp. In the answer, the near bar
  // hides it from both.
  (lamp, end) = each((Lamp.first, 59), (Lamp.second, 0))
  stage = stage_of([bar(1, :far, end), bar(14, :near, 3)])
  puzzle = puzzle_of(stage, stage_of([bar(1, :far, 30), bar(14, :near, 3)]))
  expect puzzle.tally(stage, lamp) == Tally {}
  expect puzzle.tally(stage, lamp.other()) == Tally { stray: 1 }
  expect not puzzle.is_solved_by(stage)
}

test "a puzzle can't start solved, or with the wrong puppets" {
  answer = stage_of([bar(3, :far, 10)])
  expect Puzzle.of(answer, answer) is none
  expect Puzzle.of(stage_of([bar(4, :far, 20)]), answer) is none
  expect Puzzle.of(Stage.new(), answer) is none
}
