// One attempt at a puzzle.
import ./puzzle { Puzzle, has_same_puppets }
import ./stage { Hung, Rail, Side, Stage, moves_only }

pub type Game {
  pub readonly puzzle: Frozen<Puzzle>,
  pub readonly stage: Stage,
  past: List<Frozen<Stage>> = [],
}
  // No puppet is ever lost, added or swapped for another.
  claim has_same_puppets(@stage, @puzzle.start)
  claim every earlier in @past { has_same_puppets(earlier.value, @puzzle.start) }

pub fn Game.new(take puzzle: Puzzle) -> Game {
  Game { stage: puzzle.start, puzzle: Frozen.of(puzzle) }
}

pub fn Game.is_won(self) -> Bool { @puzzle.is_solved_by(@stage) }

pub type Move = slide(Side) | stride(Side) | toward_screen | toward_lamps | flip

// How many slides make a stride.
const stride_length = 5

pub type Outcome = moved | no_room | already_won

// Moves the puppet at `index`. A game that's won stays won, so a key that's held down can't carry a
// puppet past the answer.
pub fn Game.play(edit self, index: Size, move: Move) -> Outcome {
  require index < @stage.puppets.size
  claim moves_only(index, old @stage.puppets, @stage.puppets)
  claim result is :moved or @stage == old @stage
  claim @puzzle == old @puzzle
  claim @past == if result is :moved { old @past + [Frozen.of(old @stage)] } else { old @past }

  if @is_won() { return :already_won }
  var next = @stage
  if not apply(edit next, index, move) { return :no_room }
  @past.push(Frozen.of(replace(edit @stage, next)))
  :moved
}

// Takes back the last move or restart, or returns false if there's none.
pub fn Game.undo(edit self) -> Bool {
  claim result == not (old @past).is_empty()
  claim if result { old @past == @past + [Frozen.of(@stage)] } else { self == old self }

  earlier = @past.pop() else return false
  @stage = earlier.value
  true
}

pub fn Game.restart(edit self) {
  if @stage != @puzzle.start { @past.push(Frozen.of(replace(edit @stage, @puzzle.start))) }
}

fn apply(edit stage: Stage, index: Size, move: Move) -> Bool {
  require index < stage.puppets.size
  claim moves_only(index, old stage.puppets, stage.puppets)

  rail = stage.puppets[index].pose.rail
  match move {
    :slide(side) => stage.slide(index, side)
    :stride(side) => {
      var slides = 0
      while slides < stride_length and stage.slide(index, side) { slides += 1 }
      slides > 0
    }
    :toward_screen => move_to_first_with_room(edit stage, index, Rail.all[..Int(rail)].reversed())
    :toward_lamps => move_to_first_with_room(edit stage, index, Rail.all[Int(rail) + 1..])
    :flip => {
      stage.flip(index)
      true
    }
  }
}

// A puppet passes over a rail that's full, so that it's never walled in.
fn move_to_first_with_room(edit stage: Stage, index: Size, rails: [Rail]) -> Bool {
  require index < stage.puppets.size
  claim moves_only(index, old stage.puppets, stage.puppets)

  for rail in rails {
    if stage.move_to_rail(index, rail) { return true }
  }

  false
}
