// The picture on the cotton screen, with colors and without.
import ../helpers { ordinary }
import ../light { Lamp }
import ../puzzle { Mark }
import ./player { Player, down, keys_for }
import ./screen { is_lighter, mark_shown, squares, text_at }

test "every square is drawn in the color of its mark, by either lamp" {
  (keys, lamp) = each(("", Lamp.first), (" ", Lamp.second), ("  2{down}f", Lamp.first))
  var player = Player.new()
  player.palette = each(:ansi16, :ansi256, :true_color)
  frame = player.press(keys)
  game = player.app.game
  for row, line in squares(frame) {
    for x, color in line {
      expect mark_shown(color) == game.puzzle.mark(game.stage, lamp, x, 39 - row)
    }
  }
}

test "the lighter squares are the picked puppet's shadow, by the lamp that's lit" {
  (lamp_key, lamp) = each(("", Lamp.first), (" ", Lamp.second))
  index = each(0, 1, 4)
  var player = Player.new()
  player.palette = each(:ansi16, :ansi256)
  look_keys = each("", "vv")
  frame = player.press("{index + 1}{lamp_key}{look_keys}")
  picked = player.app.game.stage.puppets[index]
  for row, line in squares(frame) {
    for x, color in line {
      expect is_lighter(color) == light.shades(picked, lamp, x, 39 - row)
    }
  }
}

test "v shows the target alone, then the shadow alone, and then the marks again" {
  var player = Player.new()
  marked = squares(player.press(" "))
  target = squares(player.press("v"))
  shadow = squares(player.press("v"))
  expect squares(player.press("v")) == marked

  game = player.app.game
  for row in 0..40 {
    for x in 0..60 {
      wanted = game.puzzle.wants_dark(:second, x, 39 - row)
      cast = light.is_dark(game.stage, :second, x, 39 - row)
      expect target[row][x] == :numbered(if wanted { 233 } else { 224 })
      expect mark_shown(shadow[row][x]) == if cast { Mark.shadow } else { Mark.light }
    }
  }
}

// README.md's list of glyphs. Its rows are the upper square, and its columns the lower one, both in
// the order lit, right shadow, missing, stray.
const legend: List<Text> = [" ▄⢄ₓ", "▀█⣤₊", "⠑⠛░¡", "ˣ⁺!x"]

test "without colors, whatever is pressed, every cell has the glyph for its two squares" (
  choices: List<u8>,
) {
  set_time_limit(120s)
  var player = Player.new(id: ordinary(each(1, 12)))
  player.palette = each(:plain, :no_color)
  for keys in ["", keys_for(choices).replace("v", "")] {  // v takes the marks away.
    frame = player.press(keys)
    game = player.app.game
    for row, line in frame.text().lines()[..20] {
      for x, char in line.pad_end(80).char_list()[..60] {
        upper = game.puzzle.mark(game.stage, player.app.lamp, x, 39 - 2 * row)
        lower = game.puzzle.mark(game.stage, player.app.lamp, x, 38 - 2 * row)
        expect char == legend[Int(upper)].char_list()[Int(lower)]
      }
    }
  }
}

test "without colors, the twelve pairs with a wrong square all look different" {
  // Rows and columns count from 1, and the upper square comes first.
  cells: List<(Int, Int, Mark, Mark)> = [
    (1, 8, :stray, :stray),
    (1, 4, :light, :stray),
    (2, 22, :stray, :light),
    (4, 24, :shadow, :stray),
    (9, 12, :stray, :shadow),
    (1, 45, :missing, :missing),
    (1, 41, :light, :missing),
    (2, 29, :missing, :light),
    (4, 27, :shadow, :missing),
    (9, 50, :missing, :shadow),
    (3, 24, :stray, :missing),
    (3, 27, :missing, :stray),
  ]

  var player = Player.new()
  player.palette = each(:plain, :no_color)
  frame = player.press("")
  game = player.app.game
  for (row, column, upper, lower) in cells {
    expect game.puzzle.mark(game.stage, :first, column - 1, 41 - 2 * row) == upper
    expect game.puzzle.mark(game.stage, :first, column - 1, 40 - 2 * row) == lower
  }

  looks = cells.map(((row, column, _, _)) => text_at(frame, row - 1, column - 1, 1))
  expect looks[0] == "x" and looks[5] == "░"
  expect Set.of(looks).size == 12
}
