// Players know a puzzle by its number, so these tests record the puzzles as they were first given
// out. If one fails, a change to the props, the generator or the light has replaced a puzzle.
import ./light { is_dark, screen_height, screen_width }

// Each puppet's name, and the rail that it belongs on.
fn playbill(series: Series, number: Number) -> Text {
  puzzle = puzzle_at(PuzzleId { series, number })
  cast = puzzle.start.puppets
  List.filled_by(cast.size, i => "{cast[i].puppet.name} {puzzle.place_of(i).rail.name}").join(", ")
}

// A hash of these puzzles' targets, and of the shadows that they start with, by both lamps.
fn fingerprint(series: Series, first: Number, last: Number) -> u32 {
  var hash: u32 = 0
  for number in first..=last {
    puzzle = puzzle_at(PuzzleId { series, number })
    for lamp in Lamp.all {
      for x in 0..screen_width {
        for y in 0..screen_height {
          hash = hash *% 1_000_003 +% u32(Int(puzzle.wants_dark(lamp, x, y)))
          hash = hash *% 1_000_003 +% u32(Int(is_dark(puzzle.start, lamp, x, y)))
        }
      }
    }
  }

  hash
}

test playbill {
  :ordinary, 1  => "woman far, man middle, bolt far, heart near, tree far"
  :ordinary, 2  => "rabbit near, dancer far, dog middle"
  :ordinary, 4  => "dancer far, dog near, bird far, rabbit middle"
  :ordinary, 7  => "palm far, bird middle, house near, boat far, giraffe middle"
  :ordinary, 12 => "giraffe middle, moon far, kite middle, rabbit near, dog near, fish far"
  :hard, 1      => "palm far, fish middle, rabbit near, bird far"
  :hard, 4      => "palm middle, giraffe far, goose middle, bird far, house near"
  :hard, 7      => "house middle, bird near, palm far, dancer far, moon far, giraffe far"
}

test fingerprint {
  :ordinary, 1, 1                             => 3860663127
  :ordinary, 2, 3                             => 812026230
  :ordinary, 4, 6                             => 1415897842
  :ordinary, 7, 9                             => 2568861540
  :ordinary, 10, 40                           => 2937126888
  :ordinary, 1_000_000, 1_000_000             => 672529731
  :ordinary, Int.max_value(), Int.max_value() => 376912288
  :hard, 1, 3                                 => 3807371230
  :hard, 4, 6                                 => 2953334879
  :hard, 7, 100                               => 476624726
  :hard, 1_000_000, 1_000_000                 => 683761836
  :hard, Int.max_value(), Int.max_value()     => 2734059722
}

fn target(puzzle: Puzzle, lamp: Lamp) -> List<Bool> {
  List.filled_by(
    screen_width * screen_height,
    i => puzzle.wants_dark(lamp, i % screen_width, i / screen_width),
  )
}

test "no two targets of hard 1 to 100 are the same" {
  set_time_limit(120s)
  var targets = Set<List<Bool>>()
  for number in 1..=100 {
    puzzle = puzzle_at(PuzzleId { series: :hard, number })
    for lamp in Lamp.all { targets.add(target(puzzle, lamp)) }
  }

  expect targets.size == 200
}
