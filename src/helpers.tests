import ./puppet { Puppet }
import ./puzzle { Puzzle }
import ./series { Number, PuzzleId }
import ./stage { Hung, Pose, Rail, Spot, Stage }

// A solid puppet on the floor, one square tall.
pub fn bar(width: Size, rail: Rail, left: Spot) -> Hung {
  Hung { puppet: Frozen.of(Puppet.new("bar", 0, "#".repeat(width))), pose: Pose { rail, left } }
}

pub fn stage_of(puppets: [Hung]) -> Stage {
  var stage = Stage.new()
  for hung in puppets { expect stage.add(hung) }
  stage
}

pub fn puzzle_of(start: Stage, answer: Stage) -> Puzzle {
  Puzzle.of(start, answer) else panic("it isn't a puzzle")
}

pub fn ordinary(number: Number) -> PuzzleId { PuzzleId { series: :ordinary, number } }

pub fn hard(number: Number) -> PuzzleId { PuzzleId { series: :hard, number } }
