// One attempt at a puzzle.
import ./puzzle { Puzzle, casts_same_shadows, has_same_puppets }
import ./stage {
  Hung, Pose, Rail, Side, Spot, Stage, fits, is_closest_on_rail, is_toward, moves_only,
}

pub type Game {
  pub readonly puzzle: Frozen<Puzzle>,
  pub readonly stage: Stage,
  past: List<Frozen<Stage>> = [],
}
  // No puppet is ever lost, added or swapped for another.
  claim has_same_puppets(@stage, @puzzle.start)
  claim every earlier in @past { has_same_puppets(earlier.value, @puzzle.start) }

// The arrangements that undo can bring back, from the oldest, for other modules' claims.
pub spec fn Game.history(self) -> [Frozen<Stage>] { @past }

pub fn Game.new(take puzzle: Puzzle) -> Game {
  claim result.puzzle.value == puzzle and result.stage == puzzle.start and result.past.is_empty()

  Game { stage: puzzle.start, puzzle: Frozen.of(puzzle) }
}

pub fn Game.is_won(self) -> Bool {
  claim result == casts_same_shadows(@stage, @puzzle.answer())

  @puzzle.is_solved_by(@stage)
}

// Says whether quitting would throw away the player's work on this puzzle.
pub fn Game.is_under_way(self) -> Bool {
  claim result == not (@stage == @puzzle.start or casts_same_shadows(@stage, @puzzle.answer()))

  @stage != @puzzle.start and not @is_won()
}

pub type Move = slide(Side) | stride(Side) | toward_screen | toward_lamps | flip | jump(Pose)

// How many slides make a stride.
const stride_length = 5

// By the rules, `move` leaves the puppet at `index` in the pose `to`. That's its own pose only if
// it has no room to move, or jumps to where it is.
pub spec fn leads_to(puppets: [Hung], index: Size, move: Move, to: Pose) -> Bool {
  from = puppets[index].pose
  fits(puppets, index, to) and match move {
    :slide(side) => slides_to(puppets, index, side, 1, to)
    :stride(side) => slides_to(puppets, index, side, 5, to)
    :toward_screen => crosses_to(puppets, index, -1, to)
    :toward_lamps => crosses_to(puppets, index, 1, to)
    :flip => to == Pose { ..from, is_flipped: not from.is_flipped }
    :jump(goal) => to == if fits(puppets, index, goal) { goal } else { from }
  }
}

// `to` is `count` free spots to that side, or as many as there are.
spec fn slides_to(puppets: [Hung], index: Size, side: Side, count: Int, to: Pose) -> Bool {
  from = puppets[index].pose
  reached = range_list(0, 60).count(left => is_on_the_way(puppets, index, side, to.left, left))
  is_last = every left: Spot {
    not (is_toward(side, to.left, left) and fits(puppets, index, Pose { ..from, left }))
  }

  to == Pose { ..from, left: to.left }
    and not is_toward(side, to.left, from.left)
    and (reached == count or (reached < count and is_last))
}

// One slide moves toward any free spot on that side, and doesn't pass it.
pub proof fn slide_skips_nothing(puppets: [Hung], index: Size, side: Side, to: Pose, free: Spot) {
  require index < puppets.size and leads_to(puppets, index, :slide(side), to)
  require is_toward(side, puppets[index].pose.left, free)
  require fits(puppets, index, Pose { ..puppets[index].pose, left: free })
  claim is_toward(side, puppets[index].pose.left, to.left) and not is_toward(side, free, to.left)

  if is_toward(side, free, to.left) {
    // Then `free` would be a second spot on the way.
    count_differs_at(
      range_list(0, 60),
      free,
      left => is_on_the_way(puppets, index, side, to.left, left),
      left => left != free and is_on_the_way(puppets, index, side, to.left, left),
    )
    prove is_on_the_way(puppets, index, side, to.left, range_list(0, 60)[to.left])
  }
}

// `left` is a free spot that the puppet comes to as it slides to `end`.
spec fn is_on_the_way(puppets: [Hung], index: Size, side: Side, end: Int, left: Int) -> Bool {
  from = puppets[index].pose
  0 <= left < 60
    and is_toward(side, from.left, left)
    and not is_toward(side, end, left)
    and fits(puppets, index, Pose { ..from, left })
}

// `to` is the closest spot on the first rail that has room, toward the lamps for a `step` of 1, and
// toward the screen for -1. If none has, it's where the puppet is.
spec fn crosses_to(puppets: [Hung], index: Size, step: Int, to: Pose) -> Bool {
  from = puppets[index].pose
  passes_no_room = every rail: Rail, left: Spot {
    if is_past(step, from.rail, rail) and fits(puppets, index, Pose { ..from, rail, left }) {
      to != from and not is_past(step, rail, to.rail)
    }
  }

  passes_no_room
    and to.is_flipped == from.is_flipped
    and (to == from
      or (is_past(step, from.rail, to.rail) and is_closest_on_rail(puppets, index, to)))
}

spec fn is_past(step: Int, from: Rail, to: Rail) -> Bool {
  if step > 0 { Int(to) > Int(from) } else { Int(to) < Int(from) }
}

pub type Outcome = moved | stayed | already_won

// Moves the puppet at `index`. A game that's won stays won, so a key that's held down can't carry a
// puppet past the answer.
pub fn Game.play(edit self, index: Size, move: Move) -> Outcome {
  proved require index < @stage.puppets.size
  claim moves_only(index, old @stage.puppets, @stage.puppets)
  claim (result is :moved) == (@stage != old @stage)
  claim (result is :already_won) == casts_same_shadows(old @stage, @puzzle.answer())
  claim result is :already_won
    or leads_to(old @stage.puppets, index, move, @stage.puppets[index].pose)
  claim @puzzle == old @puzzle
  claim @past == if result is :moved { old @past + [Frozen.of(old @stage)] } else { old @past }

  if @is_won() { return :already_won }
  var next = @stage
  if not apply(edit next, index, move) { return :stayed }
  @past.push(Frozen.of(replace(edit @stage, next)))
  :moved
}

// Takes back the last move or restart, or returns false if there's none.
pub fn Game.undo(edit self) -> Bool {
  claim result == not (old @past).is_empty()
  claim if result { old @past == @past + [Frozen.of(@stage)] } else { self == old self }
  claim @puzzle == old @puzzle

  earlier = @past.pop() else return false
  @stage = earlier.value
  true
}

pub fn Game.restart(edit self) {
  claim @stage == @puzzle.start and @puzzle == old @puzzle

  // It can be undone, so it loses none of the player's work.
  claim @past == if @stage == old @stage { old @past } else { old @past + [Frozen.of(old @stage)] }

  if @stage != @puzzle.start { @past.push(Frozen.of(replace(edit @stage, @puzzle.start))) }
}

fn apply(edit stage: Stage, index: Size, move: Move) -> Bool {
  require index < stage.puppets.size
  claim moves_only(index, old stage.puppets, stage.puppets)
  claim leads_to(old stage.puppets, index, move, stage.puppets[index].pose)
  claim result == (stage.puppets[index].pose != old stage.puppets[index].pose)

  rail = stage.puppets[index].pose.rail
  match move {
    :slide(side) => slide_by(edit stage, index, side, 1)
    :stride(side) => slide_by(edit stage, index, side, stride_length)
    :toward_screen => move_to_first_with_room(edit stage, index, Rail.all[..Int(rail)].reversed())
    :toward_lamps => move_to_first_with_room(edit stage, index, Rail.all[Int(rail) + 1..])
    :flip => {
      stage.flip(index)
      true
    }
    :jump(goal) => goal != stage.puppets[index].pose and stage.rehang(index, goal)
  }
}

fn slide_by(edit stage: Stage, index: Size, side: Side, count: Size) -> Bool {
  require index < stage.puppets.size
  spec before = old stage.puppets
  claim moves_only(index, before, stage.puppets)
  claim slides_to(before, index, side, count, stage.puppets[index].pose)
  claim result == (stage.puppets[index].pose != before[index].pose)

  var slides = 0
  while slides < count {
    invariant if slides == 0 {
      stage.puppets[index].pose == before[index].pose
    } else {
      is_toward(side, before[index].pose.left, stage.puppets[index].pose.left)
    }

    invariant slides == range_list(0, 60)
      .count(left => is_on_the_way(before, index, side, stage.puppets[index].pose.left, left))

    spec last = stage.puppets[index].pose.left
    prove every pose: Pose {
      fits(stage.puppets, index, pose) == fits(before, index, pose)
    }

    if not stage.slide(index, side) { break }
    slides += 1

    spec next = stage.puppets[index].pose.left
    proof count_differs_at(
      range_list(0, 60),
      next,
      left => is_on_the_way(before, index, side, last, left),
      left => is_on_the_way(before, index, side, next, left),
    )
  }

  slides > 0
}

// A puppet passes over a rail that's full, so that it's never walled in.
fn move_to_first_with_room(edit stage: Stage, index: Size, rails: [Rail]) -> Bool {
  require index < stage.puppets.size
  claim moves_only(index, old stage.puppets, stage.puppets)
  spec from = old stage.puppets[index].pose
  claim if result {
    rails.has(stage.puppets[index].pose.rail)
      and stage.puppets[index].pose.is_flipped == from.is_flipped
      and is_closest_on_rail(old stage.puppets, index, stage.puppets[index].pose)
  } else {
    stage == old stage
  }

  claim every at, rail in rails {
    every left: Spot {
      if fits(old stage.puppets, index, Pose { ..from, rail, left }) {
        result and rails[..at + 1].has(stage.puppets[index].pose.rail)
      }
    }
  }

  for at, rail in rails {
    invariant stage == old stage
    invariant every full in rails[..at] {
      every left: Spot {
        not fits(old stage.puppets, index, Pose { ..from, rail: full, left })
      }
    }

    if stage.move_to_rail(index, rail) { return true }
  }

  false
}
