// The two series of puzzles, which slowly take more puppets. The ordinary one begins with the
// story, and all the rest are generated.
import ./generate { CastSize, is_small_cast }
import ./hard { is_hard }
import ./light { Lamp }
import ./ordinary
import ./puzzle { Puzzle }
import ./story

pub type Series = ordinary | hard

pub table Series.other(self) -> Series {
  :ordinary => :hard
  :hard     => :ordinary
}

pub type Number = Int where it >= 1
pub data PuzzleId { series: Series, number: Number }

pub fn PuzzleId.is_story(self) -> Bool { @series is :ordinary and @number == 1 }

pub fn puzzle_at(id: PuzzleId) -> Puzzle {
  // The cast grows by one every third puzzle, up to six.
  spec smallest = if id.series is :hard { 4 } else { 3 }
  claim if not id.is_story() {
    result.start.puppets.size == min(smallest + (id.number - 1) / 3, 6)
  }

  claim if not id.is_story() { is_small_cast(result.start.puppets) }
  claim if id.series is :hard { is_hard(result.answer()) }

  if id.is_story() { return story.quarrel_and_embrace() }
  size = cast_size(id.series, id.number)
  match id.series {
    :ordinary => ordinary.from_seed(id.number, size)
    :hard => hard.from_seed(id.number, size)
  }
}

table cast_size(series: Series, number: Number) -> CastSize {
  :ordinary | 1..=3 => 3
  :ordinary | 4..=6 => 4
  :ordinary | 7..=9 => 5
  :hard     | 1..=3 => 4
  :hard     | 4..=6 => 5
  _         | _     => 6
}

pub fn scene_title(id: PuzzleId, lamp: Lamp) -> Str {
  match lamp {
    :first => if id.is_story() { "The quarrel" } else { "First lamp" }
    :second => if id.is_story() { "The embrace" } else { "Second lamp" }
  }
}
