// Makes a puzzle that needs both lamps, by moving a puppet of a random arrangement into the others'
// shadows for each lamp.
import random
import ./generate {
  CastSize, choose_cast, exposure, is_small_cast, line_up, scatter, shows_most, uses_every_rail,
}
import ./light { Lamp, hides, is_dark, is_hidden, screen_height, screen_width }
import ./puzzle { Puzzle, has_same_puppets }
import ./stage { Hung, Pose, Rail, Stage }

pub spec fn is_hard(answer: Stage) -> Bool {
  uses_every_rail(answer)
    and every hung in answer.puppets { can_be_found(answer, hung) }
    and every lamp: Lamp { hides_a_puppet(answer, lamp) and is_not_enough(answer, lamp) }
}

spec fn hides_a_puppet(answer: Stage, lamp: Lamp) -> Bool {
  any index in 0..answer.puppets.size { is_hidden(answer, lamp, index) }
}

// Every Stage is a legal arrangement.
spec fn is_not_enough(answer: Stage, lamp: Lamp) -> Bool {
  any other: Stage { is_decoy(other, answer, lamp) }
}

spec fn is_decoy(other: Stage, answer: Stage, lamp: Lamp) -> Bool {
  has_same_puppets(other, answer)
    and casts_same_scene(other, answer, lamp)
    and not casts_same_scene(other, answer, lamp.other())
}

spec fn casts_same_scene(a: Stage, b: Stage, lamp: Lamp) -> Bool {
  every x in 0..screen_width {
    every y in 0..screen_height { is_dark(a, lamp, x, y) == is_dark(b, lamp, x, y) }
  }
}

// The same seed and size always give the same puzzle.
pub fn from_seed(seed: Int, size: CastSize) -> Puzzle {
  require size >= 4
  claim result.start.puppets.size == size
  claim is_small_cast(result.start.puppets)
  claim is_hard(result.answer())

  var rng = random.new(seed)
  loop {
    cast = choose_cast(edit rng, size)
    var answer = scatter(edit rng, cast) else continue
    answer = rng.choice(ways_to_hide(answer, :first, rng.below(size))) else continue
    answer = rng.choice(ways_to_hide(answer, :second, rng.below(size))) else continue

    // Either move may have emptied a rail or covered too much, and the second may undo the first.
    puzzle = Puzzle.of(line_up(cast), answer) else continue
    if passes_checks(puzzle, answer) { return puzzle }
  }
}

// Every arrangement in which the lamp hides the puppet at `index`, with the others where they are.
fn ways_to_hide(stage: Stage, lamp: Lamp, index: Size) -> List<Stage> {
  claim every way in result { has_same_puppets(way, stage) }

  var ways = List<Stage>(), moved = stage
  for rail in Rail.all {
    for left in 0..rail.length {
      for is_flipped in [false, true] {
        if not moved.rehang(index, Pose { rail, left, is_flipped }) { continue }
        if hides(moved, lamp, index) { ways.push(moved) }
      }
    }
  }

  ways
}

fn passes_checks(puzzle: Puzzle, answer: Stage) -> Bool {
  proved require answer == puzzle.answer()
  claim if result { is_hard(answer) }

  Rail.all.all(rail => answer.puppets.any(hung => hung.pose.rail == rail))
    and answer.puppets.all(hung => can_be_found(answer, hung))
    and Lamp.all.all(lamp => decoy(puzzle, answer, lamp) is not none)
}

// One lamp is enough, since the other may hide the puppet.
fn can_be_found(stage: Stage, hung: Hung) -> Bool {
  Lamp.all.any(lamp => shows_most(hung, exposure(stage, hung, lamp)))
}

// Looks for an arrangement that matches this lamp's target and fails the other's, by moving a
// puppet that the lamp hides. Hiding one isn't enough, since it may have nowhere else to hide.
fn decoy(puzzle: Puzzle, answer: Stage, lamp: Lamp) -> Stage? {
  proved require answer == puzzle.answer()
  claim if result is some(found) {
    hides_a_puppet(answer, lamp) and is_decoy(found, answer, lamp)
  }

  for index in 0..answer.puppets.size {
    if not hides(answer, lamp, index) { continue }
    for moved in ways_to_hide(answer, lamp, index) {
      if puzzle.tally(moved, lamp).is_matched()
          and not puzzle.tally(moved, lamp.other()).is_matched() {
        return moved
      }
    }
  }

  none
}
