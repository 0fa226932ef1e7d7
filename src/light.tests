import ./puppet { Puppet }
import ./stage { Pose }

// The dark squares of the screen's bottom left corner, with the top row first.
fn corner(pose: Pose, lamp: Lamp, rows: Size) -> List<Text> {
  hook = Hung { puppet: Frozen.of(Puppet.new("hook", 0, "##\n#.")), pose }
  List.filled_by(rows, row => {
    List.filled_by(26, x => if shades(hook, lamp, x, rows - 1 - row) { "#" } else { "." }).join("")
  })
}

test "the far rail casts a puppet at its own size, and hardly moves it" {
  pose = Pose { rail: :far, left: 4 }
  expect corner(pose, :first, 2) == [".....##...................", ".....#...................."]
  expect corner(pose, :second, 2) == ["...##.....................", "...#......................"]
}

test "the middle rail doubles it, and a flip mirrors it in place" {
  expect corner(Pose { rail: :middle, left: 4, is_flipped: true }, :second, 5) == [
    "..........................",
    ".####.....................",
    ".####.....................",
    "...##.....................",
    "...##.....................",
  ]
}

test "the near rail triples it, and the screen's edge cuts it off" {
  pose = Pose { rail: :near, left: 4 }
  expect corner(pose, :first, 1) == [".........................#"]
  expect corner(pose, :second, 4) == [
    "#####.....................",
    "##........................",
    "##........................",
    "##........................",
  ]
}

test "light gets through only where no puppet is in its way" {
  var stage = Stage.new()
  comb = Frozen.of(Puppet.new("comb", 0, "#.#.#"))
  expect stage.add(Hung { puppet: comb, pose: Pose { rail: :far, left: 6 } })
  expect stage.add(Hung { puppet: comb, pose: Pose { rail: :middle, left: 0 } })
  x = each(0..screen_width)
  expect is_dark(stage, :first, x, 0) == [7, 8, 9, 11, 12, 15, 16].has(x)
}
