// What's below the picture: the rails with their bars, the lamps and the scores.
import colors { ColorSupport }
import extra/tui { Frame }
import ../helpers { ordinary }
import ./player { Player, down, keys_for, right, story_solution, up }
import ./screen { mark_shown, rails, score, squares, text_at }

test "the rails, the lamps and both scores are below the screen" {
  var player = Player.new()
  expect player.press("2f{down}4{down}").text().lines()[20..].map(line => line.trim_end()) == [
    "[      5 tree      ]<  3  >───────────<    1 woman     >──── far    ×1 shift 1",
    "The quarrel    ──────[ 2 man  ]────────────── The embrace    middle ×2 shift 7",
    "  245 missing       ──────────[ 4 ]─────        327 missing  near   ×3 shift 13",
    `  362 stray            \☼/         ○            350 stray    n p puzzle  q quit`,
  ]

  expect player.press(" ").text().contains(`○         \☼/`)
}

test "whatever is pressed, every puppet is listed, and is drawn where it hangs" (
  choices: List<u8>,
) {
  var player = Player.new(id: ordinary(each(1, 12)))
  frame = player.press(keys_for(choices))
  for index, hung in player.app.game.stage.puppets {
    rail = hung.pose.rail
    listed = text_at(frame, 2 + index, 62, 18).words().list().join(" ")
    expect listed == "{index + 1} {hung.puppet.name} {rail.name}"

    rail_start = [0, 15, 20][Int(rail)]
    batten = text_at(frame, 20 + Int(rail), rail_start + hung.pose.left, hung.puppet.width)
    (start, end) = if hung.pose.is_flipped { ("<", ">") } else { ("[", "]") }
    expect batten.starts_with(start) and batten.contains("{index + 1}") and batten.ends_with(end)
  }
}

test "a flip changes the ends of that puppet's bar and no other, with or without colors" {
  var player = Player.new()
  player.palette = each(ColorSupport.all)
  before = rails(player.press(""))
  expect before[1] == "────────────────[ 4 ]─────────"
  expect rails(player.press("4f")) == [before[0], "────────────────< 4 >─────────", before[2]]
  expect rails(player.press("f")) == before
}

// What's written in yellow, from the top down.
fn lit_words(frame: Frame) -> List<Text> {
  var words = List<Text>()
  for runs in frame.runs() {
    for run in runs {
      if run.style.color == :yellow { words.push(run.text) }
    }
  }

  words
}

test "the picked puppet, its rail and the lamp that's on are lit, and nothing else is" {
  var player = Player.new(id: ordinary(2))
  expect lit_words(player.press(""))
    == ["▸1 rabbit   far", "[ 1  ]", "far    ×1 shift 1", "First lamp", `\☼/`]
  expect lit_words(player.press("3{down} "))
    == ["▸3 dog      middle", "[3 dog ]", "Second lamp", "middle ×2 shift 7", `\☼/`]
}

test "a scene isn't called matched while it has just stray shadow, or just missing shadow" {
  // Only the bolt is out of place. It has 29 squares in 10 rows, and by the second lamp it belongs
  // inside the heart. From the near rail, its shadow falls above the screen.
  (slip, first, second) = each(
    ("3{right}", "10 missing 10 stray", "✓ matched"),
    ("3.", "28 missing 28 stray", "0 missing 19 stray"),
    ("3{down}{down}", "29 missing 0 stray", "✓ matched"),
  )
  var player = Player.new()
  frame = player.press(story_solution.replace("1{up}", "1{up}{slip}") + each("", " "))
  expect (score(frame, :first), score(frame, :second)) == (first, second)
}

test "whatever is pressed, the score counts the squares that are marked" (choices: List<u8>) {
  var player = Player.new()
  frame = player.press(keys_for(choices).replace("v", ""))  // v takes the marks away.
  marks = squares(frame).flat_map(line => line.map(color => mark_shown(color)))
  tally = player.app.game.puzzle.tally(player.app.game.stage, player.app.lamp)
  expect tally.missing == marks.count(mark => mark == :missing)
  expect tally.stray == marks.count(mark => mark == :stray)
  expect score(frame, player.app.lamp)
    == if tally.missing + tally.stray == 0 {
      "✓ matched"
    } else {
      "{tally.missing} missing {tally.stray} stray"
    }
}

test "without colors, the scores have the glyphs for missing and stray shadow" {
  var player = Player.new()
  player.palette = each(:plain, :no_color)
  text = player.press("").text()
  expect text.contains("░ 526 missing") and text.contains("x 414 stray")
}
