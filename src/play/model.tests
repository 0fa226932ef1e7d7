// Compares long runs of keys with a plain model.
import random
import ../app { Look }
import ../helpers { hard, ordinary }
import ../light { Lamp }
import ../puzzle { Puzzle }
import ../series { PuzzleId, Series }
import ../stage { Hung, Stage }
import ./player { Player, all_keys }
import ./screen { question_about, status }

// What a player expects of the keys, from README.md and NOTES.md. Where a move takes a puppet is
// proved, so the model is told that, except for a.
type Model {
  id: PuzzleId,
  picked: Int = 0,
  lamp: Lamp = :first,
  look: Look = :compared,
  // Each opened puzzle's arrangements, from its start to the present one.
  trails: Map<PuzzleId, List<Stage>>,
  // Every puzzle that has been on the screen, in order.
  visits: List<PuzzleId>,
  is_asking: Bool = false,
  has_quit: Bool = false,
}

fn Model.new(id: PuzzleId) -> Model {
  var model = Model { id, trails: Map(), visits: [] }
  model.visit(id)
  model
}

fn Model.visit(edit self, id: PuzzleId) {
  if not @trails.has(id) { @trails[id] = [series.puzzle_at(id).start] }
  self = Model { id, trails: @trails, visits: @visits + [id] }
}

fn Model.under_way(self) -> Int {
  @trails.count((id, trail) => {
    now = trail[trail.size - 1]
    now != trail[0] and not series.puzzle_at(id).is_solved_by(now)
  })
}

fn Model.press(edit self, key: Str, moved: Stage) {
  if @is_asking {
    if key == "y" { @has_quit = true } else if key != "q" { @is_asking = false }
    return
  }

  if key == "q" {
    if @under_way() == 0 { @has_quit = true } else { @is_asking = true }
    return
  }

  edit trail = @trails.get(@id) else panic("the puzzle is open")
  count = trail[0].puppets.size
  match key {
    "1" | "2" | "3" | "4" | "5" | "6" => if key[0] - '1' < count { @picked = key[0] - '1' }
    "\t" => @picked = (@picked + 1) % count
    "\x1b[Z" => @picked = (@picked + count - 1) % count
    " " => @lamp = if @lamp is :first { :second } else { :first }
    "v" => @look = [Look.target, :shadow, :compared][Int(@look)]
    "h" | "y" => {}
    "a" => {
      after = after_hanging(series.puzzle_at(@id), trail[trail.size - 1], @picked)
      if trail.last() != after { trail.push(after) }
    }
    "u" => if trail.size > 1 { _ = trail.pop() }
    "r" => if trail.last() != trail[0] { trail.push(trail[0]) }
    "n" => @visit(PuzzleId { ..@id, number: @id.number + 1 })
    "p" => if @id.number > 1 { @visit(PuzzleId { ..@id, number: @id.number - 1 }) }
    "s" => {
      first = if @id.series is :hard { ordinary(1) } else { hard(1) }
      @visit(@visits.last_where(visited => visited.series == first.series) else first)
    }
    else => if trail.last() != moved { trail.push(moved) }
  }
}

// Hangs every puppet afresh, with one as in the answer. If they collide, or the puzzle was won,
// nothing changes.
fn after_hanging(puzzle: Puzzle, before: Stage, picked: Int) -> Stage {
  if puzzle.is_solved_by(before) { return before }
  var after = Stage.new()
  for index, hung in puzzle.start.puppets {
    pose = if index == picked { puzzle.place_of(index) } else { before.puppets[index].pose }
    if not after.add(Hung { ..hung, pose }) { return before }
  }

  after
}

test "a long run of keys does what a plain model does" (seed: Int) {
  set_time_limit(120s)
  var rng = random.new(seed)
  id = PuzzleId { series: Series.all[rng.below(2)], number: rng.between(1, 12) }
  var player = Player.new(id: id), model = Model.new(id)
  keys = all_keys + ["q", "y"]
  for _ in 0..60 {
    key = keys[rng.below(keys.size)]
    frame = player.press(key)
    app = player.app
    model.press(key, app.game.stage)
    expect (app.id, app.picked, app.lamp, app.look)
      == (model.id, model.picked, model.lamp, model.look)
    expect model.trails.get(app.id) is some(trail) and trail.last() == app.game.stage
    expect (app.is_asking, player.session.has_quit()) == (model.is_asking, model.has_quit)
    if model.has_quit {
      (player, model) = (Player.new(id: id), Model.new(id))
    } else if model.is_asking {
      expect status(frame) == question_about(model.under_way().with_noun("puzzle"))
    }
  }
}
