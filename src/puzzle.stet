// A pair of targets, and how an arrangement is judged against them.
import ./light { Lamp, hides, is_dark, screen_height, screen_width }
import ./stage { Pose, Stage }

// The answer is the arrangement whose shadows are the targets. The player isn't shown it.
pub type Puzzle { pub readonly start: Stage, answer: Stage }
  // It can be won with the puppets that it gives out, and isn't won already.
  claim has_same_puppets(@start, @answer)
  claim not casts_same_shadows(@start, @answer)
  claim not @start.puppets.is_empty()

// Claims may look at the whole answer, though the game can only ask about one puppet at a time.
pub spec fn Puzzle.answer(self) -> Stage { @answer }

pub spec fn has_same_puppets(a: Stage, b: Stage) -> Bool {
  a.puppets.size == b.puppets.size
    and every i in 0..a.puppets.size { a.puppets[i].puppet == b.puppets[i].puppet }
}

pub spec fn casts_same_shadows(a: Stage, b: Stage) -> Bool {
  every x in 0..screen_width {
    every y in 0..screen_height { agree_at(a, b, x, y) }
  }
}

spec fn agree_at(a: Stage, b: Stage, x: Int, y: Int) -> Bool {
  is_dark(a, :first, x, y) == is_dark(b, :first, x, y)
    and is_dark(a, :second, x, y) == is_dark(b, :second, x, y)
}

// Returns none if the two have different puppets, or if there would be nothing to solve.
pub fn Puzzle.of(take start: Stage, take answer: Stage) -> Puzzle? {
  claim (result is not none)
    == (has_same_puppets(start, answer) and not casts_same_shadows(start, answer))
  claim if result is some(puzzle) { puzzle.start == start and puzzle.answer() == answer }

  if start.puppets.size != answer.puppets.size { return none }
  for i, hung in start.puppets {
    if hung.puppet != answer.puppets[i].puppet { return none }
  }

  if looks_same(start, answer) { return none }
  Puzzle { start, answer }
}

fn looks_same(a: Stage, b: Stage) -> Bool {
  claim result == casts_same_shadows(a, b)

  for x in 0..screen_width {
    invariant every done in 0..x {
      every y in 0..screen_height { agree_at(a, b, done, y) }
    }

    for y in 0..screen_height {
      invariant every done in 0..y { agree_at(a, b, x, done) }

      if is_dark(a, :first, x, y) != is_dark(b, :first, x, y) { return false }
      if is_dark(a, :second, x, y) != is_dark(b, :second, x, y) { return false }
    }
  }

  true
}

// Only the outlines count, so this may accept an arrangement that isn't the answer.
pub fn Puzzle.is_solved_by(self, stage: Stage) -> Bool {
  claim result == casts_same_shadows(stage, @answer)

  // The marks never send a player looking for a mistake that isn't there, or leave out one that is.
  claim result == every x in 0..screen_width {
    every y in 0..screen_height {
      @mark(stage, :first, x, y) is :light | :shadow
        and @mark(stage, :second, x, y) is :light | :shadow
    }
  }

  looks_same(stage, @answer)
}

pub fn Puzzle.wants_dark(self, lamp: Lamp, x: Int, y: Int) -> Bool { is_dark(@answer, lamp, x, y) }

// A puppet's place is its pose in the answer.
pub fn Puzzle.place_of(self, index: Size) -> Pose {
  proved require index < @start.puppets.size

  @answer.puppets[index].pose
}

// The lamp that hides a puppet in the answer, if one does.
pub fn Puzzle.hiding_lamp(self, index: Size) -> Lamp? {
  proved require index < @start.puppets.size

  Lamp.all.first_where(lamp => hides(@answer, lamp, index))
}

// How a square compares with the target. The first two are right.
pub type Mark = light | shadow | missing | stray

pub fn Puzzle.mark(self, stage: Stage, lamp: Lamp, x: Int, y: Int) -> Mark {
  claim (result is :shadow | :stray) == is_dark(stage, lamp, x, y)
  claim (result is :shadow | :missing) == is_dark(@answer, lamp, x, y)

  match (@wants_dark(lamp, x, y), is_dark(stage, lamp, x, y)) {
    (false, false) => :light
    (true, true) => :shadow
    (true, false) => :missing
    (false, true) => :stray
  }
}

// How many squares are wrong by one lamp.
pub data Tally { missing: Size = 0, stray: Size = 0 }

pub fn Tally.is_matched(self) -> Bool { @missing == 0 and @stray == 0 }

pub fn Puzzle.tally(self, stage: Stage, lamp: Lamp) -> Tally {
  claim result.missing == @marks_left_of(stage, lamp, :missing, screen_width)
  claim result.stray == @marks_left_of(stage, lamp, :stray, screen_width)
  claim result.is_matched()
    == every x in 0..screen_width { @matches_below(stage, lamp, x, screen_height) }

  var tally = Tally {}
  for x in 0..screen_width {
    invariant tally.missing == @marks_left_of(stage, lamp, :missing, x)
    invariant tally.stray == @marks_left_of(stage, lamp, :stray, x)
    invariant tally.is_matched()
      == every done in 0..x { @matches_below(stage, lamp, done, screen_height) }

    spec before = tally
    for y in 0..screen_height {
      invariant tally.missing == before.missing + @marks_below(stage, lamp, :missing, x, y)
      invariant tally.stray == before.stray + @marks_below(stage, lamp, :stray, x, y)
      invariant tally.is_matched() == (before.is_matched() and @matches_below(stage, lamp, x, y))

      match @mark(stage, lamp, x, y) {
        :missing => tally.missing += 1
        :stray => tally.stray += 1
        :light | :shadow => {}
      }
    }
  }

  tally
}

// How many squares have this mark, in the columns to the left of `x`.
spec fn Puzzle.marks_left_of(self, stage: Stage, lamp: Lamp, mark: Mark, x: Int) -> Int {
  range_list(0, x).sum(column => @marks_below(stage, lamp, mark, column, screen_height))
}

spec fn Puzzle.marks_below(self, stage: Stage, lamp: Lamp, mark: Mark, x: Int, y: Int) -> Int {
  range_list(0, y).count(row => @mark(stage, lamp, x, row) == mark)
}

spec fn Puzzle.matches_below(self, stage: Stage, lamp: Lamp, x: Int, y: Int) -> Bool {
  every row in 0..y {
    is_dark(stage, lamp, x, row) == is_dark(@answer, lamp, x, row)
  }
}

// A player is never told that both scenes match without winning, and never wins without it.
pub proof fn two_matches_win(puzzle: Puzzle, stage: Stage) {
  claim puzzle.is_solved_by(stage)
    == (puzzle.tally(stage, :first).is_matched() and puzzle.tally(stage, :second).is_matched())
}
