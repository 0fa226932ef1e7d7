// The key a, which hangs the picked puppet as in the answer, or says which others are in its way.
import colors { ColorSupport }
import random
import ../app { App }
import ../game { Game }
import ../helpers { hard, ordinary }
import ../series { PuzzleId }
import ../stage { Pose }
import ./player { Player, down, left, right, story_solution, up }
import ./screen { all_but_status, bar_after, question_about, rails, scores, status }

test "a hangs the picked puppet, another a changes nothing, and one u takes it back" {
  var player = Player.new(id: ordinary(2))
  at_first = player.press("")
  hung = player.press("a")
  expect rails(hung)[2].starts_with(bar_after(2, "[ 1  ]"))
  expect status(hung) == "Hung the rabbit as in the answer."
  expect scores(hung) == "70 missing 26 stray, 128 missing 56 stray"

  again = player.press("a")
  expect status(again) == "The rabbit is already in place." and rails(again) == rails(hung)
  expect player.press("u").runs() == at_first.runs()
  expect scores(at_first) == "239 missing 48 stray, 238 missing 59 stray"
  _ = player.press("q")
  expect player.session.has_quit()
}

test "a keeps the pick, the lamp and the view, and puts the puzzle under way" {
  var player = Player.new(id: ordinary(2))
  expect rails(player.press("3 va"))[1].starts_with(bar_after(7, "<3 dog >"))
  expect player.app.picked == 2 and player.app.lamp == :second and player.app.look == :target
  expect status(player.press("q")) == question_about("1 puzzle")
}

test "a can win, is then refused like any move, and can still be undone" {
  var player = Player.new(id: ordinary(2))
  expect status(player.press("a2a3a"))
    == "Bravo! Both scenes are right. Press n for the next puzzle."
  refused = player.press("a")
  expect status(refused).starts_with("This one is won.")
  expect player.press("f").runs() == refused.runs()

  undone = player.press("u")
  expect rails(undone)[0].contains("[3 dog ]")
  expect scores(undone) == "41 missing 26 stray, 98 missing 26 stray"
}

test "in a puzzle that's won with another arrangement, a is refused too" {
  var player = Player.new()
  expect status(player.press("4f{story_solution}4a")).starts_with("This one is won.")
  expect player.app.picked_puppet().pose.is_flipped
}

test "a works in a hard puzzle, and doesn't lock the puppet" {
  var player = Player.new(id: hard(1))
  place = Pose { rail: :far, left: player.app.picked_puppet().pose.left - 2 }
  for (key, is_flipped) in [("a", false), ("f", true), ("a", false), ("u", true)] {
    _ = player.press(key)
    expect player.app.picked_puppet().pose == Pose { ..place, is_flipped }
  }

  expect status(player.press("a2a3a4a")).starts_with("Bravo!")
}

test "a works in the quarrel, even where a puppet's place overlaps where it is now" {
  var player = Player.new()
  frame = player.press("2a3a")
  expect rails(frame)[1].starts_with(bar_after(6, "[ 2 man  ]"))
  expect rails(frame)[0].starts_with("[      5 tree      ]─[  3  ]")
  expect scores(frame) == "335 missing 376 stray, 363 missing 357 stray"
}

test "a puppet that looks the same both ways is in place only with the answer's flip" {
  var player = Player.new()
  for (keys, bar) in [("4a", "[ 4 ]"), ("f", "< 4 >"), ("a", "[ 4 ]")] {
    frame = player.press(keys)
    expect rails(frame)[2].starts_with(bar_after(9, bar))
    expect scores(frame) == "412 missing 376 stray, 502 missing 364 stray"
    expect (status(frame) == "Hung the heart as in the answer.") == (keys != "f")
  }
}

test "in any puzzle, a hangs each puppet on the rail that h names, or says what to move" (
  id: PuzzleId,
) {
  set_time_limit(120s)
  var player = Player.new(id: id)
  for index in 0..player.app.game.stage.puppets.size {
    before = copy player.app.game
    words = status(player.press("{index + 1}a"))
    hung = player.app.picked_puppet()
    if words.ends_with(" aside with ←→↑↓ to hang the {hung.puppet.name}.") {
      expect player.app.game == before
    } else {
      expect status(player.press("h")).contains("on the {hung.pose.rail.name} rail.")
    }
  }
}

test "a is refused while other puppets are in the way, and names them" {
  var player = Player.new()
  expect status(player.press("a")) == "Move the bolt and tree aside with ←→↑↓ to hang the woman."
  expect player.app.game == App.new(ordinary(1)).game
  expect status(player.press("3a")) == "Move the man aside with ←→↑↓ to hang the bolt."
  expect status(player.press("2a3a1a")) == "Move the tree aside with ←→↑↓ to hang the woman."
  expect status(player.press("5a")) == "Move the woman aside with ←→↑↓ to hang the tree."
  expect status(player.press("5{down}1a")) == "Hung the woman as in the answer."
  expect status(player.press("5a4a")).starts_with("Bravo!")
}

test "when two puppets are in each other's way, a says to use the arrows, and moves neither" {
  var player = Player.new(id: hard(3))
  expect status(player.press("a")) == "Move the palm aside with ←→↑↓ to hang the giraffe."
  expect status(player.press("3a")) == "Move the giraffe aside with ←→↑↓ to hang the palm."
  expect status(player.press("u")) == "There's nothing to undo."
  _ = player.press("q")
  expect player.session.has_quit()
}

test "once one of those two is moved aside, a hangs them both" {
  var player = Player.new(id: hard(3))
  expect status(player.press("3{down}1a")) == "Hung the giraffe as in the answer."
  expect status(player.press("3a")) == "Hung the palm as in the answer."
}

// The other puppets that hang over some square of this one's place in the answer.
fn blockers(game: Game, index: Size) -> List<Size> {
  place = game.puzzle.place_of(index)
  var found = List<Size>()
  for other, hung in game.stage.puppets {
    if other == index or hung.pose.rail != place.rail { continue }
    for x in place.left..place.left + game.stage.puppets[index].puppet.width {
      if hung.pose.left <= x < hung.pose.left + hung.puppet.width { found.push_unique(other) }
    }
  }

  found
}

// Picks a puppet that has others in its way, presses a, and checks the whole refusal.
fn Player.expect_advice(edit self, index: Size) {
  game = copy @app.game
  cast = game.stage.puppets
  names = match blockers(game, index).map(other => cast[other].puppet.name) {
    [a] => "{a}"
    [a, b] => "{a} and {b}"
    [a, b, c] => "{a}, {b} and {c}"
    [a, b, c, d] => "{a}, {b}, {c} and {d}"
    else => panic("one to four puppets are in the way")
  }

  has_tall_title = @app.id.series is :hard and "{@app.id.number}".size >= 15
  top = if has_tall_title { 10 } else { 9 }
  before = @press("{index + 1}")
  after = @press("a")
  expect status(after, top)
    == "Move the {names} aside with ←→↑↓ to hang the {cast[index].puppet.name}."
  expect all_but_status(after, top) == all_but_status(before, top) and @app.game == game
}

test "in any position, a refusal names just those in the way and the arrows, and changes no more" (
  id: PuzzleId,
  seed: Int,
) {
  set_time_limit(120s)
  var rng = random.new(seed)
  var player = Player.new(id: [id, ordinary(1), hard(Int.max_value())][rng.below(3)])
  player.palette = ColorSupport.all[rng.below(ColorSupport.all.size)]
  keys = [up, down, left, right, ",", ".", "\t"]
  for _ in 0..rng.below(30) { _ = player.press(keys[rng.below(keys.size)]) }
  if player.app.game.is_won() { return }
  for index in 0..player.app.game.stage.puppets.size {
    if not blockers(player.app.game, index).is_empty() { player.expect_advice(index) }
  }
}

test "doing as a says never goes in a circle, and wins any puzzle" (id: PuzzleId) {
  set_time_limit(120s)
  var player = Player.new(id: id)
  arrows: List<Text> = [down, up] + List.filled(60, left) + List.filled(60, right)
  for index in 0..player.app.game.stage.puppets.size {
    if player.app.game.is_won() { break }
    for other in blockers(player.app.game, index) {
      player.expect_advice(index)
      _ = player.press("{other + 1}")
      for arrow in arrows {
        if blockers(player.app.game, index).has(other) { _ = player.press(arrow) }
      }
    }

    _ = player.press("{index + 1}a")
  }

  expect player.app.game.is_won()
}
