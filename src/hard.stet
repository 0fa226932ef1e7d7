// Makes a puzzle that needs both lamps, by moving a puppet of a random arrangement into the others'
// shadows for each lamp.
import random
import ./generate { CastSize, can_be_found, choose_cast, line_up, scatter }
import ./light { Lamp, hides }
import ./puzzle { Puzzle }
import ./stage { Pose, Rail, Stage }

// The same seed and size always give the same puzzle.
pub fn from_seed(seed: Int, size: CastSize) -> Puzzle {
  require size >= 4

  var rng = random.new(seed)
  loop {
    cast = choose_cast(edit rng, size)
    var answer = scatter(edit rng, cast) else continue
    answer = rng.choice(ways_to_hide(answer, :first, rng.below(size))) else continue
    answer = rng.choice(ways_to_hide(answer, :second, rng.below(size))) else continue

    // Either move may have emptied a rail or covered too much, and the second may undo the first.
    puzzle = Puzzle.of(line_up(cast), answer) else continue
    if is_hard(puzzle, answer) { return puzzle }
  }
}

// Every arrangement in which the lamp hides the puppet at `index`, with the others where they are.
fn ways_to_hide(stage: Stage, lamp: Lamp, index: Size) -> List<Stage> {
  var ways = List<Stage>(), moved = stage
  for rail in Rail.all {
    for left in 0..rail.length {
      for is_flipped in [false, true] {
        if not moved.rehang(index, Pose { rail, left, is_flipped }) { continue }
        if hides(moved, lamp, index) { ways.push(moved) }
      }
    }
  }

  ways
}

fn is_hard(puzzle: Puzzle, answer: Stage) -> Bool {
  Rail.all.all(rail => answer.puppets.any(hung => hung.pose.rail == rail))
    and answer.puppets.all(hung => can_be_found(answer, hung))
    and Lamp.all.all(lamp => decoy(puzzle, answer, lamp) is not none)
}

// Looks for an arrangement that matches this lamp's target and fails the other's, by moving a
// puppet that the lamp hides. Hiding one isn't enough, since it may have nowhere else to hide.
fn decoy(puzzle: Puzzle, answer: Stage, lamp: Lamp) -> Stage? {
  for index in 0..answer.puppets.size {
    if not hides(answer, lamp, index) { continue }
    for moved in ways_to_hide(answer, lamp, index) {
      if puzzle.tally(moved, lamp).is_matched()
          and not puzzle.tally(moved, lamp.other()).is_matched() {
        return moved
      }
    }
  }

  none
}
