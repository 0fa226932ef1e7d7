// The puzzles in order: the story, and then generated ones that slowly take more puppets.
import ./generate { CastSize, is_small_cast }
import ./light { Lamp }
import ./puzzle { Puzzle }
import ./story

pub type Number = Int where it >= 1

pub fn puzzle_at(number: Number) -> Puzzle {
  // The cast grows by one every third puzzle, up to six.
  claim if number > 1 { result.start.puppets.size == min(3 + (number - 1) / 3, 6) }
  claim if number > 1 { is_small_cast(result.start.puppets) }

  if number == 1 {
    story.quarrel_and_embrace()
  } else {
    generate.from_seed(number, cast_size(number))
  }
}

table cast_size(number: Number) -> CastSize {
  1..=3 => 3
  4..=6 => 4
  7..=9 => 5
  else  => 6
}

pub table scene_title(number: Number, lamp: Lamp) -> Str {
  1 | :first  => "The quarrel"
  1 | :second => "The embrace"
  _ | :first  => "First lamp"
  _ | :second => "Second lamp"
}
