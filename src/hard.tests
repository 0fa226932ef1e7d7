import ./helpers { bar, puzzle_of, stage_of }

// The near bar shades 28 to 42 by the first lamp, so it hides a far bar that starts at 27.
fn decoy_for_bar(width: Size, lamp: Lamp) -> Stage? {
  answer = stage_of([bar(5, :near, 5), bar(width, :far, 27)])
  start = stage_of([bar(5, :far, 0), bar(width, :far, 27)])
  decoy(puzzle_of(start, answer), answer, lamp)
}

test "a decoy moves a hidden puppet to another place where it's hidden" {
  expect decoy_for_bar(14, :first) == stage_of([bar(5, :near, 5), bar(14, :far, 28)])
}

test "there's no decoy if the lamp hides nothing, or the puppet has nowhere else to hide" {
  expect decoy_for_bar(14, :second) is none

  // It could be flipped, but that would match both targets.
  expect decoy_for_bar(15, :first) is none
}

test "a seed always gives the same puzzle, and another seed gives another" {
  expect from_seed(7, 4) == from_seed(7, 4)
  expect from_seed(7, 4) != from_seed(8, 4)
}
