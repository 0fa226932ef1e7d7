// The key q, and the question that it asks. Ctrl-C and signals are in ../main.tests.
import extra/tui
import ../helpers { ordinary }
import ../light { Lamp }
import ./player { Player, all_keys, story_solution, unused_keys }
import ./screen { all_words, question_about, rails, status }

test "q quits at once if no puzzle is under way" {
  keys = each("", "2 vhn", "ff", "fu", "fr", "fnpu", story_solution, "{story_solution}n")
  var player = Player.new()
  _ = player.press("{keys}q")
  expect player.session.has_quit()
}

test "q asks about the puzzles under way, another q leaves the question up, and y quits" {
  (keys, puzzles) = each(
    ("f", "1 puzzle"),
    ("fnp", "1 puzzle"),
    ("fnfn", "2 puzzles"),
    ("{story_solution}u", "1 puzzle"),
    ("{story_solution}nfp", "1 puzzle"),
    ("fn".repeat(11) + "f", "12 puzzles"),
  )
  var player = Player.new()
  asked = player.press("{keys}q")
  expect status(asked) == question_about(puzzles)
  expect player.press("q").runs() == asked.runs() and not player.session.has_quit()
  _ = player.press("y")
  expect player.session.has_quit()
}

test "any other key takes the question away, and does nothing else" {
  var player = Player.new()
  at_first = player.press("").runs()
  flipped = player.press("f").runs()
  before = copy player.app
  for key in all_keys + unused_keys {
    expect player.press("q{key}").runs() == flipped and player.app == before
    expect player.press("y").runs() == flipped and not player.session.has_quit()
  }

  expect player.press("u").runs() == at_first
}

test "while the question is up, a only takes it away" {
  var player = Player.new(id: ordinary(2))
  flipped = player.press("f")
  expect player.press("qa").runs() == flipped.runs() and rails(flipped)[0].contains("< 1  >")
}

test "whatever the key and the window, one key never quits while a puzzle is under way" (
  key: tui.Key,
  mods: tui.Mods,
) {
  var player = Player.new()
  _ = player.press(each("f", "fn"))
  player.session.resize(each((80, 24), (60, 20)))
  player.session.send_event(:key(key, mods))
  _ = player.press("")
  expect not player.session.has_quit()  // Ctrl-C is up to `ui.run`, which main.tests covers.
}

test "the question stays while a won puzzle's lamps take turns" {
  var player = Player.new()
  _ = player.press("{story_solution}nfpq")
  for lamp in [Lamp.second, Lamp.first, Lamp.second] {
    player.session.advance(2s)
    expect status(player.press("")) == question_about("1 puzzle") and player.app.lamp == lamp
  }
}

test "a window that's too small asks too, and resizing isn't a reply" {
  var player = Player.new()
  _ = player.press("f")
  player.session.resize((60, 20))
  expect all_words(player.press("q")) == question_about("1 puzzle")
  expect player.press("r").text().contains("80 by 24")
  expect all_words(player.press("yqq")) == question_about("1 puzzle")
  player.session.resize((80, 24))
  expect status(player.press("")) == question_about("1 puzzle") and not player.session.has_quit()
  _ = player.press("y")
  expect player.session.has_quit()
}

test "a tiny window shows as much of the question as fits, and takes the reply" {
  (size, shown) = each(
    ((50, 1), "1 puzzle under way will be lost. Press y to quit,…"),
    ((20, 2), "1 puzzle under way will be lost. Press…"),
    ((1, 1), "…"),
    ((0, 0), ""),
  )
  var player = Player.new()
  _ = player.press("f")
  player.session.resize(size)
  expect all_words(player.press("q")) == shown and not player.session.has_quit()
  _ = player.press("y")
  expect player.session.has_quit()
}
