// The state of the interface, and what the player can do to it. This module knows nothing about the
// terminal.
import ./game { Game, Move }
import ./light { Lamp }
import ./series { Number }
import ./stage { Hung, Rail }

// An answer to the last key, which is shown until the next.
pub type Notice = no_room | already_won | nothing_to_undo | hint(Rail)

// What the screen shows of the shadow and its target.
pub table Look | caption: Str {
  compared     | "shadow and target"
  target       | "the target alone"
  shadow       | "your shadow alone"
}

pub type App {
  pub readonly number: Number,
  pub readonly game: Game,
  // The puppet that the keys move.
  pub readonly picked: Size = 0,
  pub readonly lamp: Lamp = :first,
  pub readonly look: Look = :compared,
  pub readonly notice: Notice? = none,
  // The other puzzles that have been opened, as they were left.
  set_aside: Map<Number, Frozen<Game>> = Map(),
}

pub fn App.new(number: Number) -> App { App { number, game: Game.new(series.puzzle_at(number)) } }

// Turns to the next puzzle for 1, or the one before for -1, if there is one.
pub fn App.turn(edit self, step: Int) {
  number = Number.of(@number.checked_add(step) else return) else return
  @set_aside[@number] = Frozen.of(@game)
  game =
    @set_aside.swap_remove(number).map(kept => kept.value) else Game.new(series.puzzle_at(number))
  self = App { number, game, set_aside: @set_aside }
}

pub fn App.picked_puppet(self) -> Hung { @game.stage.puppets[@picked] }

// A number that no puppet has does nothing.
pub fn App.pick(edit self, index: Size) {
  if index < @game.stage.puppets.size { @picked = index }
}

// Picks the next puppet for 1, or the one before for -1.
pub fn App.pick_next(edit self, step: Int) {
  @pick((@picked + step).floor_mod(@game.stage.puppets.size))
}

pub fn App.switch_lamp(edit self) { @lamp = @lamp.other() }

pub fn App.next_look(edit self) { @look = Look.all[(Int(@look) + 1) % Look.all.size] }

pub fn App.play(edit self, move: Move) {
  @notice = match @game.play(@picked, move) {
    :moved => none
    :no_room => :no_room
    :already_won => :already_won
  }
}

pub fn App.undo(edit self) {
  if not @game.undo() { @notice = :nothing_to_undo }
}

pub fn App.restart(edit self) { @game.restart() }

pub fn App.ask_for_hint(edit self) { @notice = :hint(@game.puzzle.hint(@picked)) }

pub fn App.dismiss_notice(edit self) { @notice = none }
