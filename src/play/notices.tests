// How long a notice stays. That it outlasts a paste is in pastes.tests.
import ../helpers { ordinary }
import ../series { Number }
import ./player { Player, all_keys, unused_keys, up }
import ./screen { is_lighter, question_about, rails, squares, status, usual_words }

// Each kind of notice: a puzzle's number, the keys that bring it up there, and its words.
pub const notices: List<(Number, Text, Text)> = [
  (1, "a", "Move the bolt and tree aside with ←→↑↓ to hang the woman."),
  (2, "a", "Hung the rabbit as in the answer."),
  (2, "aa", "The rabbit is already in place."),
  (2, "h", "Try the rabbit on the near rail."),
  (2, "u", "There's nothing to undo."),
  (2, up, "There's no room for the rabbit that way."),
  (2, "a2a3aa", "This one is won. Press n for the next puzzle, or r to play it again."),
]

test "a notice stays until the next key, whatever that is" {
  set_time_limit(120s)
  (number, keys, words) = each(notices)
  key = each(all_keys + unused_keys + ["qx"])
  var player = Player.new(id: ordinary(number))
  _ = player.press(keys)
  player.session.advance(10s)
  expect status(player.press("")) == words

  // The key may bring up a notice of its own, so compare with a player who had none left.
  var other = Player.new(id: ordinary(number))
  expect status(other.press(keys + "x")) != words
  other.session.advance(10s)
  _ = other.press("")
  after = status(player.press(key))
  expect after == status(other.press(key))
  if key != "a" {
    expect not after.contains("Hung") and not after.contains("in place")
  }
}

test "a key that has nothing to do takes a hint away, and changes nothing else" {
  var player = Player.new()
  before = player.press("4v")
  expect status(player.press("h")) == "Try the heart on the near rail."
  after = player.press(each("p", "9", "0"))
  expect status(after) == usual_words and after.runs() == before.runs()
  expect after.text().contains("▸4 heart") and after.text().contains("the target alone")
}

test "a hint doesn't come back after the question before quitting" {
  var player = Player.new(id: ordinary(2))
  expect status(player.press("fh")) == "Try the rabbit on the near rail."
  expect status(player.press("q")) == question_about("1 puzzle")
  expect status(player.press("x")) == usual_words
}

test "a hint outlasts keys that are pressed in a window that's too small" {
  var player = Player.new(id: ordinary(2))
  _ = player.press("h")
  player.session.resize((60, 20))
  _ = player.press("fx")
  player.session.resize((80, 24))
  frame = player.press("")
  expect status(frame) == "Try the rabbit on the near rail." and rails(frame)[0].contains("[ 1  ]")
  _ = player.press("q")
  expect player.session.has_quit()
}

test "in a won puzzle, a hint takes the place of Bravo, and outlasts the lamps' turns" {
  var player = Player.new(id: ordinary(2))
  frame = player.press("a2a3a1h")
  expect status(frame) == "Try the rabbit on the near rail."
  expect not squares(frame).any(line => line.any(color => is_lighter(color)))

  player.session.advance(2500ms)
  later = player.press("")
  expect status(later) == status(frame) and later.text().contains(`○         \☼/`)
  expect status(player.press("x")).starts_with("Bravo!")
}
