// Makes an ordinary puzzle, by hanging answers at random until one is fair and tangled enough.
import random
import ./generate {
  CastSize, Exposure, choose_cast, exposure, is_small_cast, line_up, scatter, shadow_area,
  shows_most, uses_every_rail,
}
import ./light { Lamp }
import ./puzzle { Puzzle }
import ./stage { Hung, Stage }

// The same seed and size always give the same puzzle.
pub fn from_seed(seed: Int, size: CastSize) -> Puzzle {
  claim result.start.puppets.size == size
  claim is_small_cast(result.start.puppets)
  claim uses_every_rail(result.answer())
  claim is_fair(result.answer()) and tangled_count(result.answer()) >= size - 2

  var rng = random.new(seed)
  loop {
    cast = choose_cast(edit rng, size)
    answer = scatter(edit rng, cast) else continue
    if not is_fair(answer) or tangled_count(answer) < size - 2 { continue }

    // It can't start solved, since a fair shadow from the near rail is taller than the line-up.
    return Puzzle.of(line_up(cast), answer) else panic("the line-up and the answer make no puzzle")
  }
}

// Each puppet shows most of itself by one lamp, as in a hard puzzle. Here it also has to show a
// little by the other, to give away how far it shifts.
fn is_fair(stage: Stage) -> Bool {
  stage.puppets.all(hung => {
    // Measuring takes most of the generator's time, so the two rules share it.
    by_lamp = [exposure(stage, hung, :first), exposure(stage, hung, :second)]
    by_lamp.any(seen => shows_most(hung, seen)) and by_lamp.all(seen => shows_a_little(hung, seen))
  })
}

fn shows_a_little(hung: Hung, seen: Exposure) -> Bool { seen.alone * 5 >= shadow_area(hung) }

// Shadows that stand apart are only there to be copied. A puppet is tangled if, by one of the
// lamps, a third of its shadow falls on others'.
fn tangled_count(stage: Stage) -> Size {
  stage.puppets.count(hung => {
    Lamp.all.any(lamp => exposure(stage, hung, lamp).merged * 3 >= shadow_area(hung))
  })
}
