// The state of the interface, and what the player can do to it. This module knows nothing about the
// terminal.
import ./game { Game, Move, leads_to }
import ./generate { is_small_cast }
import ./light { Lamp, is_hidden }
import ./puzzle { Puzzle }
import ./series { Number, PuzzleId }
import ./stage { Hung, Rail, fits, moves_only }

// What the game says about the last key, until the next. `view.dismiss_notice_at_any_key` decides
// when it goes, so an action for a new key needn't drop it, with one exception.
//
// App's claim about `:hung` has to hold whoever calls an action, and can't count on the view. So an
// action that changes the pick, a puppet or the puzzle drops the notice itself, or gives a new one.
// `stet prove` points to any that forgets.
//
// An action that a timer calls must leave the notice alone, since no key has been pressed.
pub type Notice =
  | no_room
  | already_won
  | nothing_to_undo
  | hint(Rail, hidden_by: Lamp?)
  | hung
  | already_in_place
  | place_taken(others: List<Size>)

// What the screen shows of the shadow and its target.
pub table Look | caption: Str {
  compared     | "shadow and target"
  target       | "the target alone"
  shadow       | "your shadow alone"
}

pub type App {
  pub readonly id: PuzzleId,
  pub readonly game: Game,
  // The puppet that the keys move.
  pub readonly picked: Size = 0,
  pub readonly lamp: Lamp = :first,
  pub readonly look: Look = :compared,
  pub readonly notice: Notice? = none,
  // The player has been asked whether to quit, and hasn't replied.
  pub readonly is_asking: Bool = false,
  // Where the player last was in the other series.
  other_number: Number = 1,
  // The other puzzles that have been opened, as they were left.
  set_aside: Map<PuzzleId, Frozen<Game>> = Map(),
}
  // The picked puppet always exists.
  claim @picked < @game.stage.puppets.size
  // A puppet that's said to be hung, or in place, hangs exactly as in the answer. This is why
  // `open`, `pick`, `play`, `undo` and `restart` never leave the old notice up.
  claim if @notice is some(:hung | :already_in_place) {
    @game.stage.puppets[@picked] == @game.puzzle.answer().puppets[@picked]
  }
  // No puzzle is counted twice.
  claim not @set_aside.has(@id)
  // These are what solver.stet needs, to win any generated puzzle.
  claim @id.is_story() or is_small_cast(@game.puzzle.start.puppets)
  claim every id, kept in @set_aside { id.is_story() or is_small_cast(kept.puzzle.start.puppets) }
  // What's done in one puzzle never touches another.
  claim every method except [turn, switch_series, open] {
    @id == old @id and @game.puzzle == old @game.puzzle and @set_aside == old @set_aside
  }
  claim every method except [switch_series, open] { @other_number == old @other_number }
  // Picking, looking, a hint and the question before quitting move nothing, and lose nothing that
  // could be undone.
  claim every method except [turn, switch_series, open, play, hang_as_in_answer, undo, restart] {
    @game == old @game
  }

// The player's attempt at a puzzle, or none if it hasn't been opened.
spec fn App.game_at(self, id: PuzzleId) -> Game? {
  if id == @id { return @game }
  (try @set_aside.get(id)).value
}

// No work is lost, on any puzzle that had been opened.
spec fn keeps_every_game(before: App, after: App) -> Bool {
  every opened: PuzzleId {
    if before.game_at(opened) is some(left) { after.game_at(opened) == left }
  }
}

spec fn is_at_start(game: Game, puzzle: Puzzle) -> Bool {
  game.puzzle.value == puzzle and game.stage == puzzle.start and game.history().is_empty()
}

// One undo takes back whatever changed, and all that could be undone before still can be.
spec fn is_undoable(before: Game, after: Game) -> Bool {
  if after.stage == before.stage {
    after.history() == before.history()
  } else {
    after.history() == before.history() + [Frozen.of(before.stage)]
  }
}

pub fn App.new(id: PuzzleId) -> App {
  claim result.id == id and is_at_start(result.game, series.puzzle_at(id))
  claim result.other_number == 1

  App { id, game: Game.new(series.puzzle_at(id)) }
}

// Turns to the series' next puzzle for 1, or the one before for -1, if there is one.
pub fn App.turn(edit self, step: Int) {
  spec wanted = old @id.number + step
  claim @id.number == if 1 <= wanted <= Int.max_value() { wanted } else { old @id.number }
  claim @id.series == old @id.series
  claim if (old self).game_at(@id) is none { is_at_start(@game, series.puzzle_at(@id)) }
  claim keeps_every_game(old self, self)

  number = Number.of(@id.number.checked_add(step) else return) else return
  @open(PuzzleId { ..@id, number })
}

pub fn App.switch_series(edit self) {
  claim @id.series != old @id.series
  claim @id.number == old @other_number and @other_number == old @id.number
  claim if (old self).game_at(@id) is none { is_at_start(@game, series.puzzle_at(@id)) }
  claim keeps_every_game(old self, self)

  @open(PuzzleId { series: @id.series.other(), number: @other_number })
}

// Sets this puzzle aside, and opens another as it was left.
fn App.open(edit self, id: PuzzleId) {
  other_number = if id.series == @id.series { @other_number } else { @id.number }
  @set_aside[@id] = Frozen.of(@game)
  game = @set_aside.swap_remove(id).map(kept => kept.value) else Game.new(series.puzzle_at(id))
  self = App { id, game, other_number, set_aside: @set_aside }
}

pub fn App.picked_puppet(self) -> Hung {
  claim never panics

  @game.stage.puppets[@picked]
}

// A number that no puppet has does nothing.
pub fn App.pick(edit self, index: Size) {
  claim @picked == if index < @game.stage.puppets.size { index } else { old @picked }
  claim @game == old @game

  @notice = none
  if index < @game.stage.puppets.size { @picked = index }
}

// Picks the next puppet for 1, or the one before for -1.
pub fn App.pick_next(edit self, step: Int) {
  @pick((@picked + step).floor_mod(@game.stage.puppets.size))
}

pub fn App.switch_lamp(edit self) {
  // A won puzzle's timer calls this too, so it leaves the notice and the question as they are.
  claim identical(self, App { ..old self, lamp: (old @lamp).other() })

  @lamp = @lamp.other()
}

pub fn App.next_look(edit self) { @look = Look.all[(Int(@look) + 1) % Look.all.size] }

pub fn App.play(edit self, move: Move) {
  spec before = old @game.stage.puppets
  claim @picked == old @picked and @game.puzzle == old @game.puzzle
  claim moves_only(@picked, before, @game.stage.puppets)
  claim is_undoable(old @game, @game)
  claim if (old @game).is_won() {
    @game == old @game and @notice == :already_won
  } else {
    leads_to(before, @picked, move, @game.stage.puppets[@picked].pose)
      and @notice == if @game.stage.puppets == before { some(Notice.no_room) } else { none }
  }

  @notice = match @game.play(@picked, move) {
    :moved => none
    :stayed => :no_room
    :already_won => :already_won
  }
}

// It's refused if other puppets are in the way, since a move changes only the one that's picked.
pub fn App.hang_as_in_answer(edit self) {
  spec before = old @game.stage.puppets
  spec wanted = (old @game).puzzle.answer().puppets[old @picked].pose
  claim identical(self, App { ..old self, game: @game, notice: @notice })
  claim moves_only(@picked, before, @game.stage.puppets)
  claim is_undoable(old @game, @game)
  claim if (old @game).is_won() {
    @game == old @game and @notice == :already_won
  } else if before[@picked].pose == wanted {
    @game == old @game and @notice == :already_in_place
  } else if fits(before, @picked, wanted) {
    @game.stage.puppets[@picked].pose == wanted
      and @notice == if @game.is_won() { none } else { some(Notice.hung) }
  } else {
    @game == old @game
      and @notice is some(:place_taken(others))
      and others == @game.stage.in_the_way(@picked, wanted)
      and not others.is_empty()
  }

  place = @game.puzzle.place_of(@picked)
  @notice = match @game.play(@picked, :jump(place)) {
    :moved if @game.is_won() => none  // A notice would replace the Bravo.
    :moved => :hung
    :stayed if @game.stage.puppets[@picked].pose == place => :already_in_place
    :stayed => :place_taken(@game.stage.in_the_way(@picked, place))
    :already_won => :already_won
  }
}

pub fn App.undo(edit self) {
  claim if (old @game).history().is_empty() {
    @game == old @game and @notice == :nothing_to_undo
  } else {
    (old @game).history() == @game.history() + [Frozen.of(@game.stage)] and @notice is none
  }

  @notice = if @game.undo() { none } else { :nothing_to_undo }
}

pub fn App.restart(edit self) {
  claim @game.stage == @game.puzzle.start and is_undoable(old @game, @game)

  @notice = none
  @game.restart()
}

pub fn App.ask_for_hint(edit self) {
  spec answer = (old @game).puzzle.answer()
  claim @notice is some(:hint(rail, _)) and rail == answer.puppets[@picked].pose.rail
  claim @notice is some(:hint(_, named))
    and if named is some(lamp) {
      @id.series is :hard and is_hidden(answer, lamp, @picked)
    } else {
      @id.series is :ordinary or every lamp: Lamp { not is_hidden(answer, lamp, @picked) }
    }

  hidden_by = if @id.series is :hard { @game.puzzle.hiding_lamp(@picked) } else { none }
  @notice = :hint(@game.puzzle.place_of(@picked).rail, hidden_by)
}

pub fn App.dismiss_notice(edit self) { @notice = none }

pub fn App.puzzles_under_way(self) -> Size {
  claim (result == 0) == every opened: PuzzleId {
    if @game_at(opened) is some(game) { not game.is_under_way() }
  }

  others = @set_aside.count((_, kept) => kept.is_under_way())
  if @game.is_under_way() { others + 1 } else { others }
}

// Returns true if the program can end with no work lost, and otherwise asks the player.
pub fn App.try_to_quit(edit self) -> Bool {
  claim result == ((old self).puzzles_under_way() == 0)
  claim identical(self, App { ..old self, is_asking: not result })

  @is_asking = @puzzles_under_way() > 0
  not @is_asking
}

pub fn App.dismiss_question(edit self) {
  claim identical(self, App { ..old self, is_asking: false })

  @is_asking = false
}
