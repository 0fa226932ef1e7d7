// How long a notice stays. That it outlasts a paste is in pastes.tests.
import ../helpers { ordinary }
import ../series { Number }
import ./player { Player, all_keys, unused_keys, up }
import ./screen { status }

// Each kind of notice: a puzzle's number, the keys that bring it up there, and its words.
pub const notices: List<(Number, Text, Text)> = [
  (1, "a", "Move the bolt and tree aside with ←→↑↓ to hang the woman."),
  (2, "a", "Hung the rabbit as in the answer."),
  (2, "aa", "The rabbit is already in place."),
  (2, "h", "Try the rabbit on the near rail."),
  (2, "u", "There's nothing to undo."),
  (2, up, "There's no room for the rabbit that way."),
  (2, "a2a3aa", "This one is won. Press n for the next puzzle, or r to play it again."),
]

test "a notice stays until the next key, whatever that is" {
  set_time_limit(120s)
  (number, keys, words) = each(notices)
  key = each(all_keys + unused_keys + ["qx"])
  var player = Player.new(id: ordinary(number))
  _ = player.press(keys)
  player.session.advance(10s)
  expect status(player.press("")) == words

  // The key may bring up a notice of its own, so compare with a player who had none left.
  var other = Player.new(id: ordinary(number))
  expect status(other.press(keys + "x")) != words
  other.session.advance(10s)
  _ = other.press("")
  after = status(player.press(key))
  expect after == status(other.press(key))
  if key != "a" {
    expect not after.contains("Hung") and not after.contains("in place")
  }
}
