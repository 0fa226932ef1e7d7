// A Session runs the view with no terminal.
import random
import extra/tui
import ./app { Look }
import ./game { Game }
import ./helpers { hard, ordinary }
import ./light { Lamp }
import ./puzzle { Puzzle }
import ./series { Number, PuzzleId, Series }
import ./stage { Hung, Pose, Stage }
import ./play/player { Player, all_keys, down, left, paste, right, story_solution, unused_keys, up }
import ./play/screen { all_but_status, all_words, bar_after, question_about, rails, scores, status }

// What a player expects of the keys, from README.md and NOTES.md. Where a move takes a puppet is
// proved, so the model is told that, except for a.
type Model {
  id: PuzzleId,
  picked: Int = 0,
  lamp: Lamp = :first,
  look: Look = :compared,
  // Each opened puzzle's arrangements, from its start to the present one.
  trails: Map<PuzzleId, List<Stage>>,
  // Every puzzle that has been on the screen, in order.
  visits: List<PuzzleId>,
  is_asking: Bool = false,
  has_quit: Bool = false,
}

fn Model.new(id: PuzzleId) -> Model {
  var model = Model { id, trails: Map(), visits: [] }
  model.visit(id)
  model
}

fn Model.visit(edit self, id: PuzzleId) {
  if not @trails.has(id) { @trails[id] = [series.puzzle_at(id).start] }
  self = Model { id, trails: @trails, visits: @visits + [id] }
}

fn Model.under_way(self) -> Int {
  @trails.count((id, trail) => {
    now = trail[trail.size - 1]
    now != trail[0] and not series.puzzle_at(id).is_solved_by(now)
  })
}

fn Model.press(edit self, key: Str, moved: Stage) {
  if @is_asking {
    if key == "y" { @has_quit = true } else if key != "q" { @is_asking = false }
    return
  }

  if key == "q" {
    if @under_way() == 0 { @has_quit = true } else { @is_asking = true }
    return
  }

  edit trail = @trails.get(@id) else panic("the puzzle is open")
  count = trail[0].puppets.size
  match key {
    "1" | "2" | "3" | "4" | "5" | "6" => if key[0] - '1' < count { @picked = key[0] - '1' }
    "\t" => @picked = (@picked + 1) % count
    "\x1b[Z" => @picked = (@picked + count - 1) % count
    " " => @lamp = if @lamp is :first { :second } else { :first }
    "v" => @look = [Look.target, :shadow, :compared][Int(@look)]
    "h" | "y" => {}
    "a" => {
      after = after_hanging(series.puzzle_at(@id), trail[trail.size - 1], @picked)
      if trail.last() != after { trail.push(after) }
    }
    "u" => if trail.size > 1 { _ = trail.pop() }
    "r" => if trail.last() != trail[0] { trail.push(trail[0]) }
    "n" => @visit(PuzzleId { ..@id, number: @id.number + 1 })
    "p" => if @id.number > 1 { @visit(PuzzleId { ..@id, number: @id.number - 1 }) }
    "s" => {
      first = if @id.series is :hard { ordinary(1) } else { hard(1) }
      @visit(@visits.last_where(visited => visited.series == first.series) else first)
    }
    else => if trail.last() != moved { trail.push(moved) }
  }
}

// Hangs every puppet afresh, with one as in the answer. If they collide, or the puzzle was won,
// nothing changes.
fn after_hanging(puzzle: Puzzle, before: Stage, picked: Int) -> Stage {
  if puzzle.is_solved_by(before) { return before }
  var after = Stage.new()
  for index, hung in puzzle.start.puppets {
    pose = if index == picked { puzzle.place_of(index) } else { before.puppets[index].pose }
    if not after.add(Hung { ..hung, pose }) { return before }
  }

  after
}

test "a long run of keys does what a plain model does" (seed: Int) {
  set_time_limit(120s)
  var rng = random.new(seed)
  id = PuzzleId { series: Series.all[rng.below(2)], number: rng.between(1, 12) }
  var player = Player.new(id: id), model = Model.new(id)
  keys = all_keys + ["q", "y"]
  for _ in 0..60 {
    key = keys[rng.below(keys.size)]
    frame = player.press(key)
    app = player.app
    model.press(key, app.game.stage)
    expect (app.id, app.picked, app.lamp, app.look)
      == (model.id, model.picked, model.lamp, model.look)
    expect model.trails.get(app.id) is some(trail) and trail.last() == app.game.stage
    expect (app.is_asking, player.session.has_quit()) == (model.is_asking, model.has_quit)
    if model.has_quit {
      (player, model) = (Player.new(id: id), Model.new(id))
    } else if model.is_asking {
      expect status(frame) == question_about(model.under_way().with_noun("puzzle"))
    }
  }
}

test "a hint names the answer's rail in the puzzle that's open, wherever the puppet is now" {
  var player = Player.new(id: ordinary(11))
  _ = player.press("hn")
  hints = [
    "giraffe on the middle",
    "moon on the far",
    "kite on the middle",
    "rabbit on the near",
    "dog on the near",
    "fish on the far",
  ]

  for index, hint in hints {
    expect status(player.press("{index + 1}h")) == "Try the {hint} rail."
    expect status(player.press("{down}h")) == "Try the {hint} rail."
  }

  // If it stayed, it would be read as a hint about the next puppet.
  expect status(player.press("\t")).starts_with("Cover")
}

test "a hard hint also names the lamp that hides the puppet, and each lamp is named for some" {
  var player = Player.new(id: hard(each(1..=10))), named = Set<Lamp>()
  puzzle = player.app.game.puzzle
  for index, hung in puzzle.start.puppets {
    var hint = "Try the {hung.puppet.name} on the {puzzle.hint(index).name} rail."
    if puzzle.hiding_lamp(index) is some(lamp) {
      hint += if lamp is :first {
        " The first lamp hides it."
      } else {
        " The second lamp hides it."
      }

      named.add(lamp)
    }

    expect status(player.press("{index + 1}h")) == hint
    expect status(player.press("{down} h")) == hint
  }

  expect named.size == 2
}

test "no ordinary hint speaks of a lamp, though the story hides the heart and the bolt" {
  var player = Player.new(id: ordinary(each(1..=10)))
  for index in 0..player.app.game.stage.puppets.size {
    hint = status(player.press("{index + 1}h"))
    expect hint.ends_with(" rail.") and not hint.contains("lamp")
  }
}

test "q quits at once if no puzzle is under way" {
  keys = each("", "2 vhn", "ff", "fu", "fr", "fnpu", story_solution, "{story_solution}n")
  var player = Player.new()
  _ = player.press("{keys}q")
  expect player.session.has_quit()
}

test "q asks about the puzzles under way, another q leaves the question up, and y quits" {
  (keys, puzzles) = each(
    ("f", "1 puzzle"),
    ("fnp", "1 puzzle"),
    ("fnfn", "2 puzzles"),
    ("{story_solution}u", "1 puzzle"),
    ("{story_solution}nfp", "1 puzzle"),
    ("fn".repeat(11) + "f", "12 puzzles"),
  )
  var player = Player.new()
  asked = player.press("{keys}q")
  expect status(asked) == question_about(puzzles)
  expect player.press("q").runs() == asked.runs() and not player.session.has_quit()
  _ = player.press("y")
  expect player.session.has_quit()
}

test "any other key takes the question away, and does nothing else" {
  var player = Player.new()
  at_first = player.press("").runs()
  flipped = player.press("f").runs()
  before = copy player.app
  for key in all_keys + unused_keys {
    expect player.press("q{key}").runs() == flipped and player.app == before
    expect player.press("y").runs() == flipped and not player.session.has_quit()
  }

  expect player.press("u").runs() == at_first
}

test "whatever the key and the window, one key never quits while a puzzle is under way" (
  key: tui.Key,
  mods: tui.Mods,
) {
  var player = Player.new()
  _ = player.press(each("f", "fn"))
  player.session.resize(each((80, 24), (60, 20)))
  player.session.send_event(:key(key, mods))
  _ = player.press("")
  expect not player.session.has_quit()  // Ctrl-C is up to `ui.run`, which main.tests covers.
}

test "a paste doesn't answer the question" {
  var player = Player.new(id: ordinary(each(1, 2)))
  expect status(player.press("fq" + paste("y"))) == question_about("1 puzzle")
  expect not player.session.has_quit()
  _ = player.press("xrq")
  expect player.session.has_quit()
}

// Each kind of notice: a puzzle's number, the keys that bring it up there, and its words.
const notices: List<(Number, Text, Text)> = [
  (1, "a", "Move the bolt and tree aside with ←→↑↓ to hang the woman."),
  (2, "a", "Hung the rabbit as in the answer."),
  (2, "aa", "The rabbit is already in place."),
  (2, "h", "Try the rabbit on the near rail."),
  (2, "u", "There's nothing to undo."),
  (2, up, "There's no room for the rabbit that way."),
  (2, "a2a3aa", "This one is won. Press n for the next puzzle, or r to play it again."),
]

test "a paste leaves every notice up, with or without colors" {
  (number, keys, words) = each(notices)
  var player = Player.new(id: ordinary(number))
  player.palette = each(:ansi256, :no_color)
  before = player.press(keys)
  for text in ["hello", "uqy", ""] {
    after = player.press(paste(text))
    expect status(after) == words
    expect after.runs() == before.runs()
  }
}

test "after a paste, a key that does nothing else still takes a notice away" {
  (number, keys, _) = each(notices)
  var player = Player.new(id: ordinary(number))
  _ = player.press(keys + paste("uqy"))
  game = copy player.app.game
  words = status(player.press(each(unused_keys)))
  expect words.starts_with(if game.is_won() { "Bravo!" } else { "Cover" })
  expect player.app.game == game
}

test "a won puzzle's notice outlasts a paste while the lamps take turns" {
  var player = Player.new(id: ordinary(2))
  _ = player.press("a2a3aa" + paste("hello"))
  for lamp in [Lamp.first, :second, :second, :first, :first] {
    player.session.advance(1s)
    expect status(player.press("")).starts_with("This one is won.") and player.app.lamp == lamp
  }

  expect status(player.press("x")).starts_with("Bravo!")
}

test "whatever is pasted, and whenever, the game goes on just as it does without" (
  id: PuzzleId,
  text: Text,
  seed: Int,
) {
  set_time_limit(120s)
  var rng = random.new(seed)
  (number, opening, _) = notices[rng.below(notices.size)]
  start = [id, ordinary(number)][rng.below(2)]
  var careful = Player.new(id: start), clumsy = Player.new(id: start)
  keys = all_keys + ["q", "y", "x"]
  for step in 0..15 {
    typed = if step == 0 { opening } else { keys[rng.below(keys.size)] }
    size = if step > 0 and rng.below(6) == 0 { (60, 20) } else { (80, 24) }
    wait = Duration.from_ms(rng.below(2000))
    careful.session.resize(size)
    careful.session.advance(wait)
    expected = careful.press(typed)

    clumsy.session.resize(size)
    clumsy.session.advance(wait)
    clumsy.session.send_keys(typed)
    clumsy.session.send_event(:paste(text))
    expect clumsy.press(paste(keys[rng.below(keys.size)])).runs() == expected.runs()
    expect clumsy.app == careful.app and clumsy.session.has_quit() == careful.session.has_quit()
    if careful.session.has_quit() { break }
  }
}

test "the question stays while a won puzzle's lamps take turns" {
  var player = Player.new()
  _ = player.press("{story_solution}nfpq")
  for lamp in [Lamp.second, Lamp.first, Lamp.second] {
    player.session.advance(2s)
    expect status(player.press("")) == question_about("1 puzzle") and player.app.lamp == lamp
  }
}

test "a window that's too small asks too, and resizing doesn't answer" {
  var player = Player.new()
  _ = player.press("f")
  player.session.resize((60, 20))
  expect all_words(player.press("q")) == question_about("1 puzzle")
  expect player.press("r").text().contains("80 by 24")
  expect all_words(player.press("yqq")) == question_about("1 puzzle")
  player.session.resize((80, 24))
  expect status(player.press("")) == question_about("1 puzzle") and not player.session.has_quit()
  _ = player.press("y")
  expect player.session.has_quit()
}

test "a tiny window shows as much of the question as fits, and takes its answer" {
  (size, shown) = each(
    ((50, 1), "1 puzzle under way will be lost. Press y to quit,…"),
    ((20, 2), "1 puzzle under way will be lost. Press…"),
    ((1, 1), "…"),
    ((0, 0), ""),
  )
  var player = Player.new()
  _ = player.press("f")
  player.session.resize(size)
  expect all_words(player.press("q")) == shown and not player.session.has_quit()
  _ = player.press("y")
  expect player.session.has_quit()
}

test "a hangs the picked puppet, another a changes nothing, and one u takes it back" {
  var player = Player.new(id: ordinary(2))
  at_first = player.press("")
  hung = player.press("a")
  expect rails(hung)[2].starts_with(bar_after(2, "[ 1  ]"))
  expect status(hung) == "Hung the rabbit as in the answer."
  expect scores(hung) == "70 missing 26 stray, 128 missing 56 stray"

  again = player.press("a")
  expect status(again) == "The rabbit is already in place." and rails(again) == rails(hung)
  expect player.press("u").runs() == at_first.runs()
  expect scores(at_first) == "239 missing 48 stray, 238 missing 59 stray"
  _ = player.press("q")
  expect player.session.has_quit()
}

test "a keeps the pick, the lamp and the view, and puts the puzzle under way" {
  var player = Player.new(id: ordinary(2))
  expect rails(player.press("3 va"))[1].starts_with(bar_after(7, "<3 dog >"))
  expect player.app.picked == 2 and player.app.lamp == :second and player.app.look == :target
  expect status(player.press("q")) == question_about("1 puzzle")
}

test "a can win, is then refused like any move, and can still be undone" {
  var player = Player.new(id: ordinary(2))
  expect status(player.press("a2a3a"))
    == "Bravo! Both scenes are right. Press n for the next puzzle."
  refused = player.press("a")
  expect status(refused).starts_with("This one is won.")
  expect player.press("f").runs() == refused.runs()

  undone = player.press("u")
  expect rails(undone)[0].contains("[3 dog ]")
  expect scores(undone) == "41 missing 26 stray, 98 missing 26 stray"
}

test "a works in a hard puzzle, and doesn't lock the puppet" {
  var player = Player.new(id: hard(1))
  place = Pose { rail: :far, left: player.app.picked_puppet().pose.left - 2 }
  for (key, is_flipped) in [("a", false), ("f", true), ("a", false), ("u", true)] {
    _ = player.press(key)
    expect player.app.picked_puppet().pose == Pose { ..place, is_flipped }
  }

  expect status(player.press("a2a3a4a")).starts_with("Bravo!")
}

test "a works in the quarrel, even where a puppet's place overlaps where it is now" {
  var player = Player.new()
  frame = player.press("2a3a")
  expect rails(frame)[1].starts_with(bar_after(6, "[ 2 man  ]"))
  expect rails(frame)[0].starts_with("[      5 tree      ]─[  3  ]")
  expect scores(frame) == "335 missing 376 stray, 363 missing 357 stray"
}

test "a puppet that looks the same both ways is in place only with the answer's flip" {
  var player = Player.new()
  for (keys, bar) in [("4a", "[ 4 ]"), ("f", "< 4 >"), ("a", "[ 4 ]")] {
    frame = player.press(keys)
    expect rails(frame)[2].starts_with(bar_after(9, bar))
    expect scores(frame) == "412 missing 376 stray, 502 missing 364 stray"
    expect (status(frame) == "Hung the heart as in the answer.") == (keys != "f")
  }
}

test "while the question is up, a only takes it away" {
  var player = Player.new(id: ordinary(2))
  flipped = player.press("f")
  expect player.press("qa").runs() == flipped.runs() and rails(flipped)[0].contains("< 1  >")
}

test "a is refused while other puppets are in the way, and names them" {
  var player = Player.new()
  expect status(player.press("a")) == "Move the bolt and tree aside with ←→↑↓ to hang the woman."
  expect player.app.game == App.new(ordinary(1)).game
  expect status(player.press("3a")) == "Move the man aside with ←→↑↓ to hang the bolt."
  expect status(player.press("2a3a1a")) == "Move the tree aside with ←→↑↓ to hang the woman."
  expect status(player.press("5a")) == "Move the woman aside with ←→↑↓ to hang the tree."
  expect status(player.press("5{down}1a")) == "Hung the woman as in the answer."
  expect status(player.press("5a4a")).starts_with("Bravo!")
}

test "when two puppets are in each other's way, a says to use the arrows, and moves neither" {
  var player = Player.new(id: hard(3))
  expect status(player.press("a")) == "Move the palm aside with ←→↑↓ to hang the giraffe."
  expect status(player.press("3a")) == "Move the giraffe aside with ←→↑↓ to hang the palm."
  expect status(player.press("u")) == "There's nothing to undo."
  _ = player.press("q")
  expect player.session.has_quit()
}

test "once one of those two is moved aside, a hangs them both" {
  var player = Player.new(id: hard(3))
  expect status(player.press("3{down}1a")) == "Hung the giraffe as in the answer."
  expect status(player.press("3a")) == "Hung the palm as in the answer."
}

test "what a says stays until the next key, whatever that is" {
  (keys, words) =
    each(("a", "Hung the rabbit as in the answer."), ("aa", "The rabbit is already in place."))
  for key in all_keys.filter(other => other != "a") + unused_keys + ["qx"] {
    var player = Player.new(id: ordinary(2))
    _ = player.press(keys)
    player.session.advance(10s)
    expect status(player.press("")) == words
    after = status(player.press(key))
    expect not after.contains("Hung") and not after.contains("in place")
  }
}

test "in any puzzle, a hangs each puppet on the rail that h names, or says what to move" (
  id: PuzzleId,
) {
  set_time_limit(120s)
  var player = Player.new(id: id)
  for index in 0..player.app.game.stage.puppets.size {
    before = copy player.app.game
    words = status(player.press("{index + 1}a"))
    hung = player.app.picked_puppet()
    if words.ends_with(" aside with ←→↑↓ to hang the {hung.puppet.name}.") {
      expect player.app.game == before
    } else {
      expect status(player.press("h")).contains("on the {hung.pose.rail.name} rail.")
    }
  }
}

// The other puppets that hang over some square of this one's place in the answer.
fn blockers(game: Game, index: Size) -> List<Size> {
  place = game.puzzle.place_of(index)
  var found = List<Size>()
  for other, hung in game.stage.puppets {
    if other == index or hung.pose.rail != place.rail { continue }
    for x in place.left..place.left + game.stage.puppets[index].puppet.width {
      if hung.pose.left <= x < hung.pose.left + hung.puppet.width { found.push_unique(other) }
    }
  }

  found
}

// Picks a puppet that has others in its way, presses a, and checks the whole refusal.
fn Player.expect_advice(edit self, index: Size) {
  game = copy @app.game
  cast = game.stage.puppets
  names = match blockers(game, index).map(other => cast[other].puppet.name) {
    [a] => "{a}"
    [a, b] => "{a} and {b}"
    [a, b, c] => "{a}, {b} and {c}"
    [a, b, c, d] => "{a}, {b}, {c} and {d}"
    else => panic("one to four puppets are in the way")
  }

  has_tall_title = @app.id.series is :hard and "{@app.id.number}".size >= 15
  top = if has_tall_title { 10 } else { 9 }
  before = @press("{index + 1}")
  after = @press("a")
  expect status(after, top)
    == "Move the {names} aside with ←→↑↓ to hang the {cast[index].puppet.name}."
  expect all_but_status(after, top) == all_but_status(before, top) and @app.game == game
}

test "in any position, a refusal names just those in the way and the arrows, and changes no more" (
  id: PuzzleId,
  seed: Int,
) {
  set_time_limit(120s)
  var rng = random.new(seed)
  var player = Player.new(id: [id, ordinary(1), hard(Int.max_value())][rng.below(3)])
  player.palette = ColorSupport.all[rng.below(ColorSupport.all.size)]
  keys = [up, down, left, right, ",", ".", "\t"]
  for _ in 0..rng.below(30) { _ = player.press(keys[rng.below(keys.size)]) }
  if player.app.game.is_won() { return }
  for index in 0..player.app.game.stage.puppets.size {
    if not blockers(player.app.game, index).is_empty() { player.expect_advice(index) }
  }
}

test "doing as a says never goes in a circle, and wins any puzzle" (id: PuzzleId) {
  set_time_limit(120s)
  var player = Player.new(id: id)
  arrows: List<Text> = [down, up] + List.filled(60, left) + List.filled(60, right)
  for index in 0..player.app.game.stage.puppets.size {
    if player.app.game.is_won() { break }
    for other in blockers(player.app.game, index) {
      player.expect_advice(index)
      _ = player.press("{other + 1}")
      for arrow in arrows {
        if blockers(player.app.game, index).has(other) { _ = player.press(arrow) }
      }
    }

    _ = player.press("{index + 1}a")
  }

  expect player.app.game.is_won()
}

test "in a puzzle that's won with another arrangement, a is refused too" {
  var player = Player.new()
  expect status(player.press("4f{story_solution}4a")).starts_with("This one is won.")
  expect player.app.picked_puppet().pose.is_flipped
}
