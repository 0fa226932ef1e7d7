// A paste changes nothing.
import random
import ../helpers { ordinary }
import ../light { Lamp }
import ../series { PuzzleId }
import ./notices { notices }
import ./player { Player, all_keys, paste, unused_keys }
import ./screen { question_about, status }

test "a paste isn't a reply to the question" {
  var player = Player.new(id: ordinary(each(1, 2)))
  expect status(player.press("fq" + paste("y"))) == question_about("1 puzzle")
  expect not player.session.has_quit()
  _ = player.press("xrq")
  expect player.session.has_quit()
}

test "a paste leaves every notice up, with or without colors" {
  (number, keys, words) = each(notices)
  var player = Player.new(id: ordinary(number))
  player.palette = each(:ansi256, :no_color)
  before = player.press(keys)
  for text in ["hello", "uqy", ""] {
    after = player.press(paste(text))
    expect status(after) == words
    expect after.runs() == before.runs()
  }
}

test "after a paste, a key that does nothing else still takes a notice away" {
  (number, keys, _) = each(notices)
  var player = Player.new(id: ordinary(number))
  _ = player.press(keys + paste("uqy"))
  game = copy player.app.game
  words = status(player.press(each(unused_keys)))
  expect words.starts_with(if game.is_won() { "Bravo!" } else { "Cover" })
  expect player.app.game == game
}

test "a won puzzle's notice outlasts a paste while the lamps take turns" {
  var player = Player.new(id: ordinary(2))
  _ = player.press("a2a3aa" + paste("hello"))
  for lamp in [Lamp.first, :second, :second, :first, :first] {
    player.session.advance(1s)
    expect status(player.press("")).starts_with("This one is won.") and player.app.lamp == lamp
  }

  expect status(player.press("x")).starts_with("Bravo!")
}

test "whatever is pasted, and whenever, the game goes on just as it does without" (
  id: PuzzleId,
  text: Text,
  seed: Int,
) {
  set_time_limit(120s)
  var rng = random.new(seed)
  (number, opening, _) = notices[rng.below(notices.size)]
  start = [id, ordinary(number)][rng.below(2)]
  var careful = Player.new(id: start), clumsy = Player.new(id: start)
  keys = all_keys + ["q", "y", "x"]
  for step in 0..15 {
    typed = if step == 0 { opening } else { keys[rng.below(keys.size)] }
    size = if step > 0 and rng.below(6) == 0 { (60, 20) } else { (80, 24) }
    wait = Duration.from_ms(rng.below(2000))
    careful.session.resize(size)
    careful.session.advance(wait)
    expected = careful.press(typed)

    clumsy.session.resize(size)
    clumsy.session.advance(wait)
    clumsy.session.send_keys(typed)
    clumsy.session.send_event(:paste(text))
    expect clumsy.press(paste(keys[rng.below(keys.size)])).runs() == expected.runs()
    expect clumsy.app == careful.app and clumsy.session.has_quit() == careful.session.has_quit()
    if careful.session.has_quit() { break }
  }
}
