// A Session runs the view with no terminal.
import random
import ./app { Look }
import ./game { Game }
import ./helpers { hard, ordinary }
import ./light { Lamp }
import ./puzzle { Puzzle }
import ./series { PuzzleId, Series }
import ./stage { Hung, Pose, Stage }
import ./play/player { Player, all_keys, down, left, right, story_solution, up }
import ./play/screen { all_but_status, bar_after, question_about, rails, scores, status }

// What a player expects of the keys, from README.md and NOTES.md. Where a move takes a puppet is
// proved, so the model is told that, except for a.
type Model {
  id: PuzzleId,
  picked: Int = 0,
  lamp: Lamp = :first,
  look: Look = :compared,
  // Each opened puzzle's arrangements, from its start to the present one.
  trails: Map<PuzzleId, List<Stage>>,
  // Every puzzle that has been on the screen, in order.
  visits: List<PuzzleId>,
  is_asking: Bool = false,
  has_quit: Bool = false,
}

fn Model.new(id: PuzzleId) -> Model {
  var model = Model { id, trails: Map(), visits: [] }
  model.visit(id)
  model
}

fn Model.visit(edit self, id: PuzzleId) {
  if not @trails.has(id) { @trails[id] = [series.puzzle_at(id).start] }
  self = Model { id, trails: @trails, visits: @visits + [id] }
}

fn Model.under_way(self) -> Int {
  @trails.count((id, trail) => {
    now = trail[trail.size - 1]
    now != trail[0] and not series.puzzle_at(id).is_solved_by(now)
  })
}

fn Model.press(edit self, key: Str, moved: Stage) {
  if @is_asking {
    if key == "y" { @has_quit = true } else if key != "q" { @is_asking = false }
    return
  }

  if key == "q" {
    if @under_way() == 0 { @has_quit = true } else { @is_asking = true }
    return
  }

  edit trail = @trails.get(@id) else panic("the puzzle is open")
  count = trail[0].puppets.size
  match key {
    "1" | "2" | "3" | "4" | "5" | "6" => if key[0] - '1' < count { @picked = key[0] - '1' }
    "\t" => @picked = (@picked + 1) % count
    "\x1b[Z" => @picked = (@picked + count - 1) % count
    " " => @lamp = if @lamp is :first { :second } else { :first }
    "v" => @look = [Look.target, :shadow, :compared][Int(@look)]
    "h" | "y" => {}
    "a" => {
      after = after_hanging(series.puzzle_at(@id), trail[trail.size - 1], @picked)
      if trail.last() != after { trail.push(after) }
    }
    "u" => if trail.size > 1 { _ = trail.pop() }
    "r" => if trail.last() != trail[0] { trail.push(trail[0]) }
    "n" => @visit(PuzzleId { ..@id, number: @id.number + 1 })
    "p" => if @id.number > 1 { @visit(PuzzleId { ..@id, number: @id.number - 1 }) }
    "s" => {
      first = if @id.series is :hard { ordinary(1) } else { hard(1) }
      @visit(@visits.last_where(visited => visited.series == first.series) else first)
    }
    else => if trail.last() != moved { trail.push(moved) }
  }
}

// Hangs every puppet afresh, with one as in the answer. If they collide, or the puzzle was won,
// nothing changes.
fn after_hanging(puzzle: Puzzle, before: Stage, picked: Int) -> Stage {
  if puzzle.is_solved_by(before) { return before }
  var after = Stage.new()
  for index, hung in puzzle.start.puppets {
    pose = if index == picked { puzzle.place_of(index) } else { before.puppets[index].pose }
    if not after.add(Hung { ..hung, pose }) { return before }
  }

  after
}

test "a long run of keys does what a plain model does" (seed: Int) {
  set_time_limit(120s)
  var rng = random.new(seed)
  id = PuzzleId { series: Series.all[rng.below(2)], number: rng.between(1, 12) }
  var player = Player.new(id: id), model = Model.new(id)
  keys = all_keys + ["q", "y"]
  for _ in 0..60 {
    key = keys[rng.below(keys.size)]
    frame = player.press(key)
    app = player.app
    model.press(key, app.game.stage)
    expect (app.id, app.picked, app.lamp, app.look)
      == (model.id, model.picked, model.lamp, model.look)
    expect model.trails.get(app.id) is some(trail) and trail.last() == app.game.stage
    expect (app.is_asking, player.session.has_quit()) == (model.is_asking, model.has_quit)
    if model.has_quit {
      (player, model) = (Player.new(id: id), Model.new(id))
    } else if model.is_asking {
      expect status(frame) == question_about(model.under_way().with_noun("puzzle"))
    }
  }
}

test "a hint names the answer's rail in the puzzle that's open, wherever the puppet is now" {
  var player = Player.new(id: ordinary(11))
  _ = player.press("hn")
  hints = [
    "giraffe on the middle",
    "moon on the far",
    "kite on the middle",
    "rabbit on the near",
    "dog on the near",
    "fish on the far",
  ]

  for index, hint in hints {
    expect status(player.press("{index + 1}h")) == "Try the {hint} rail."
    expect status(player.press("{down}h")) == "Try the {hint} rail."
  }

  // If it stayed, it would be read as a hint about the next puppet.
  expect status(player.press("\t")).starts_with("Cover")
}

test "a hard hint also names the lamp that hides the puppet, and each lamp is named for some" {
  var player = Player.new(id: hard(each(1..=10))), named = Set<Lamp>()
  puzzle = player.app.game.puzzle
  for index, hung in puzzle.start.puppets {
    var hint = "Try the {hung.puppet.name} on the {puzzle.hint(index).name} rail."
    if puzzle.hiding_lamp(index) is some(lamp) {
      hint += if lamp is :first {
        " The first lamp hides it."
      } else {
        " The second lamp hides it."
      }

      named.add(lamp)
    }

    expect status(player.press("{index + 1}h")) == hint
    expect status(player.press("{down} h")) == hint
  }

  expect named.size == 2
}

test "no ordinary hint speaks of a lamp, though the story hides the heart and the bolt" {
  var player = Player.new(id: ordinary(each(1..=10)))
  for index in 0..player.app.game.stage.puppets.size {
    hint = status(player.press("{index + 1}h"))
    expect hint.ends_with(" rail.") and not hint.contains("lamp")
  }
}

test "a hangs the picked puppet, another a changes nothing, and one u takes it back" {
  var player = Player.new(id: ordinary(2))
  at_first = player.press("")
  hung = player.press("a")
  expect rails(hung)[2].starts_with(bar_after(2, "[ 1  ]"))
  expect status(hung) == "Hung the rabbit as in the answer."
  expect scores(hung) == "70 missing 26 stray, 128 missing 56 stray"

  again = player.press("a")
  expect status(again) == "The rabbit is already in place." and rails(again) == rails(hung)
  expect player.press("u").runs() == at_first.runs()
  expect scores(at_first) == "239 missing 48 stray, 238 missing 59 stray"
  _ = player.press("q")
  expect player.session.has_quit()
}

test "a keeps the pick, the lamp and the view, and puts the puzzle under way" {
  var player = Player.new(id: ordinary(2))
  expect rails(player.press("3 va"))[1].starts_with(bar_after(7, "<3 dog >"))
  expect player.app.picked == 2 and player.app.lamp == :second and player.app.look == :target
  expect status(player.press("q")) == question_about("1 puzzle")
}

test "a can win, is then refused like any move, and can still be undone" {
  var player = Player.new(id: ordinary(2))
  expect status(player.press("a2a3a"))
    == "Bravo! Both scenes are right. Press n for the next puzzle."
  refused = player.press("a")
  expect status(refused).starts_with("This one is won.")
  expect player.press("f").runs() == refused.runs()

  undone = player.press("u")
  expect rails(undone)[0].contains("[3 dog ]")
  expect scores(undone) == "41 missing 26 stray, 98 missing 26 stray"
}

test "a works in a hard puzzle, and doesn't lock the puppet" {
  var player = Player.new(id: hard(1))
  place = Pose { rail: :far, left: player.app.picked_puppet().pose.left - 2 }
  for (key, is_flipped) in [("a", false), ("f", true), ("a", false), ("u", true)] {
    _ = player.press(key)
    expect player.app.picked_puppet().pose == Pose { ..place, is_flipped }
  }

  expect status(player.press("a2a3a4a")).starts_with("Bravo!")
}

test "a works in the quarrel, even where a puppet's place overlaps where it is now" {
  var player = Player.new()
  frame = player.press("2a3a")
  expect rails(frame)[1].starts_with(bar_after(6, "[ 2 man  ]"))
  expect rails(frame)[0].starts_with("[      5 tree      ]─[  3  ]")
  expect scores(frame) == "335 missing 376 stray, 363 missing 357 stray"
}

test "a puppet that looks the same both ways is in place only with the answer's flip" {
  var player = Player.new()
  for (keys, bar) in [("4a", "[ 4 ]"), ("f", "< 4 >"), ("a", "[ 4 ]")] {
    frame = player.press(keys)
    expect rails(frame)[2].starts_with(bar_after(9, bar))
    expect scores(frame) == "412 missing 376 stray, 502 missing 364 stray"
    expect (status(frame) == "Hung the heart as in the answer.") == (keys != "f")
  }
}

test "a is refused while other puppets are in the way, and names them" {
  var player = Player.new()
  expect status(player.press("a")) == "Move the bolt and tree aside with ←→↑↓ to hang the woman."
  expect player.app.game == App.new(ordinary(1)).game
  expect status(player.press("3a")) == "Move the man aside with ←→↑↓ to hang the bolt."
  expect status(player.press("2a3a1a")) == "Move the tree aside with ←→↑↓ to hang the woman."
  expect status(player.press("5a")) == "Move the woman aside with ←→↑↓ to hang the tree."
  expect status(player.press("5{down}1a")) == "Hung the woman as in the answer."
  expect status(player.press("5a4a")).starts_with("Bravo!")
}

test "when two puppets are in each other's way, a says to use the arrows, and moves neither" {
  var player = Player.new(id: hard(3))
  expect status(player.press("a")) == "Move the palm aside with ←→↑↓ to hang the giraffe."
  expect status(player.press("3a")) == "Move the giraffe aside with ←→↑↓ to hang the palm."
  expect status(player.press("u")) == "There's nothing to undo."
  _ = player.press("q")
  expect player.session.has_quit()
}

test "once one of those two is moved aside, a hangs them both" {
  var player = Player.new(id: hard(3))
  expect status(player.press("3{down}1a")) == "Hung the giraffe as in the answer."
  expect status(player.press("3a")) == "Hung the palm as in the answer."
}

test "in any puzzle, a hangs each puppet on the rail that h names, or says what to move" (
  id: PuzzleId,
) {
  set_time_limit(120s)
  var player = Player.new(id: id)
  for index in 0..player.app.game.stage.puppets.size {
    before = copy player.app.game
    words = status(player.press("{index + 1}a"))
    hung = player.app.picked_puppet()
    if words.ends_with(" aside with ←→↑↓ to hang the {hung.puppet.name}.") {
      expect player.app.game == before
    } else {
      expect status(player.press("h")).contains("on the {hung.pose.rail.name} rail.")
    }
  }
}

// The other puppets that hang over some square of this one's place in the answer.
fn blockers(game: Game, index: Size) -> List<Size> {
  place = game.puzzle.place_of(index)
  var found = List<Size>()
  for other, hung in game.stage.puppets {
    if other == index or hung.pose.rail != place.rail { continue }
    for x in place.left..place.left + game.stage.puppets[index].puppet.width {
      if hung.pose.left <= x < hung.pose.left + hung.puppet.width { found.push_unique(other) }
    }
  }

  found
}

// Picks a puppet that has others in its way, presses a, and checks the whole refusal.
fn Player.expect_advice(edit self, index: Size) {
  game = copy @app.game
  cast = game.stage.puppets
  names = match blockers(game, index).map(other => cast[other].puppet.name) {
    [a] => "{a}"
    [a, b] => "{a} and {b}"
    [a, b, c] => "{a}, {b} and {c}"
    [a, b, c, d] => "{a}, {b}, {c} and {d}"
    else => panic("one to four puppets are in the way")
  }

  has_tall_title = @app.id.series is :hard and "{@app.id.number}".size >= 15
  top = if has_tall_title { 10 } else { 9 }
  before = @press("{index + 1}")
  after = @press("a")
  expect status(after, top)
    == "Move the {names} aside with ←→↑↓ to hang the {cast[index].puppet.name}."
  expect all_but_status(after, top) == all_but_status(before, top) and @app.game == game
}

test "in any position, a refusal names just those in the way and the arrows, and changes no more" (
  id: PuzzleId,
  seed: Int,
) {
  set_time_limit(120s)
  var rng = random.new(seed)
  var player = Player.new(id: [id, ordinary(1), hard(Int.max_value())][rng.below(3)])
  player.palette = ColorSupport.all[rng.below(ColorSupport.all.size)]
  keys = [up, down, left, right, ",", ".", "\t"]
  for _ in 0..rng.below(30) { _ = player.press(keys[rng.below(keys.size)]) }
  if player.app.game.is_won() { return }
  for index in 0..player.app.game.stage.puppets.size {
    if not blockers(player.app.game, index).is_empty() { player.expect_advice(index) }
  }
}

test "doing as a says never goes in a circle, and wins any puzzle" (id: PuzzleId) {
  set_time_limit(120s)
  var player = Player.new(id: id)
  arrows: List<Text> = [down, up] + List.filled(60, left) + List.filled(60, right)
  for index in 0..player.app.game.stage.puppets.size {
    if player.app.game.is_won() { break }
    for other in blockers(player.app.game, index) {
      player.expect_advice(index)
      _ = player.press("{other + 1}")
      for arrow in arrows {
        if blockers(player.app.game, index).has(other) { _ = player.press(arrow) }
      }
    }

    _ = player.press("{index + 1}a")
  }

  expect player.app.game.is_won()
}

test "in a puzzle that's won with another arrangement, a is refused too" {
  var player = Player.new()
  expect status(player.press("4f{story_solution}4a")).starts_with("This one is won.")
  expect player.app.picked_puppet().pose.is_flipped
}
