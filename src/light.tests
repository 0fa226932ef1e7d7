import ./helpers { bar, stage_of }
import ./puppet { Puppet }
import ./stage { Pose }

// The dark squares of the screen's bottom left corner, with the top row first.
fn corner(pose: Pose, lamp: Lamp, rows: Size) -> List<Text> {
  hook = Hung { puppet: Frozen.of(Puppet.new("hook", 0, "##\n#.")), pose }
  List.filled_by(rows, row => {
    List.filled_by(26, x => if shades(hook, lamp, x, rows - 1 - row) { "#" } else { "." }).join("")
  })
}

test "the far rail casts a puppet at its own size, and hardly moves it" {
  pose = Pose { rail: :far, left: 4 }
  expect corner(pose, :first, 2) == [".....##...................", ".....#...................."]
  expect corner(pose, :second, 2) == ["...##.....................", "...#......................"]
}

test "the middle rail doubles it, and a flip mirrors it in place" {
  expect corner(Pose { rail: :middle, left: 4, is_flipped: true }, :second, 5) == [
    "..........................",
    ".####.....................",
    ".####.....................",
    "...##.....................",
    "...##.....................",
  ]
}

test "the near rail triples it, and the screen's edge cuts it off" {
  pose = Pose { rail: :near, left: 4 }
  expect corner(pose, :first, 1) == [".........................#"]
  expect corner(pose, :second, 4) == [
    "#####.....................",
    "##........................",
    "##........................",
    "##........................",
  ]
}

test "light gets through only where no puppet is in its way" {
  var stage = Stage.new()
  comb = Frozen.of(Puppet.new("comb", 0, "#.#.#"))
  expect stage.add(Hung { puppet: comb, pose: Pose { rail: :far, left: 6 } })
  expect stage.add(Hung { puppet: comb, pose: Pose { rail: :middle, left: 0 } })
  x = each(0..screen_width)
  expect is_dark(stage, :first, x, 0) == [7, 8, 9, 11, 12, 15, 16].has(x)
}

test "a lamp hides a puppet only if others shade every square of its shadow" {
  // The near bar shades 28 to 42 by the first lamp, and 2 to 16 by the second.
  left = each(0..=56)
  stage = stage_of([bar(5, :near, 5), bar(4, :far, left)])
  expect hides(stage, :first, 1) == (27 <= left <= 38)
  expect hides(stage, :second, 1) == (3 <= left <= 14)
  expect not Lamp.all.any(lamp => hides(stage, lamp, 0))
}

test "two puppets can hide a third between them, unless there's a gap" {
  // By the first lamp, the far bar shades 41 to 44, and the middle one begins at 43 or 45.
  (left, is_covered) = each((18, true), (19, false))
  stage = stage_of([bar(4, :far, 40), bar(5, :near, 5), bar(3, :middle, left)])
  expect hides(stage, :first, 0) == is_covered
}

test "a puppet isn't hidden if any of its shadow falls beside the screen" {
  (lamp, cover, inside, outside) = each((Lamp.first, 14, 55, 56), (Lamp.second, 0, 1, 0))
  expect hides(stage_of([bar(4, :far, inside), bar(6, :near, cover)]), lamp, 0)
  expect not hides(stage_of([bar(4, :far, outside), bar(6, :near, cover)]), lamp, 0)
}

test "nor if any of it falls above the screen" {
  // The cloud shades the rows from 39 to 41.
  cloud = Hung { ..bar(5, :near, 5), puppet: Frozen.of(Puppet.new("cloud", 13, "#####")) }
  lift = each(39, 40)
  star = Hung { ..bar(1, :far, 30), puppet: Frozen.of(Puppet.new("star", lift, "#")) }
  expect hides(stage_of([star, cloud]), :first, 0) == (lift == 39)
}
