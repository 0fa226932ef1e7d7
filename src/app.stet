// The state of the interface, and what the player can do to it. This module knows nothing about the
// terminal.
import ./game { Game, Move }
import ./light { Lamp }
import ./stage { Hung }
import ./story

pub type App {
  pub readonly game: Game,
  // The puppet that the keys move.
  pub readonly picked: Size = 0,
  pub readonly lamp: Lamp = :first,
}

pub fn App.new() -> App { App { game: Game.new(story.quarrel_and_embrace()) } }

pub fn App.picked_puppet(self) -> Hung { @game.stage.puppets[@picked] }

pub fn App.scene_title(self, lamp: Lamp) -> Text {
  if lamp is :first { "The quarrel" } else { "The embrace" }
}

// A number that no puppet has does nothing.
pub fn App.pick(edit self, index: Size) {
  if index < @game.stage.puppets.size { @picked = index }
}

// Picks the next puppet for 1, or the one before for -1.
pub fn App.pick_next(edit self, step: Int) {
  @pick((@picked + step).floor_mod(@game.stage.puppets.size))
}

pub fn App.switch_lamp(edit self) { @lamp = @lamp.other() }

pub fn App.play(edit self, move: Move) { _ = @game.play(@picked, move) }
