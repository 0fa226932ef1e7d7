// Measures the answers that both generators give out. The generators' claims share their sums with
// the code, so these tests cast the shadows another way, and use neither those sums nor `shades`.
import ./helpers { hard, ordinary }
import ./light { Lamp }
import ./puzzle { answer_of }
import ./series
import ./stage { Hung, Pose, Rail, Stage }

// The squares that a puppet shades, on the screen or off it. This goes from the puppet to the
// screen by README.md's numbers, where `light.shades` goes the other way.
fn shadow_of(hung: Hung, lamp: Lamp) -> Set<(Int, Int)> {
  (scale, shift) = [(1, 1), (2, 7), (3, 13)][Int(hung.pose.rail)]
  var squares = Set<(Int, Int)>()
  for across in 0..hung.puppet.width {
    spot = if hung.pose.is_flipped { hung.right() - 1 - across } else { hung.pose.left + across }
    left = spot * scale + if lamp is :first { shift } else { -shift }
    for up in 0..40 {
      if not hung.puppet.is_solid(across, up) { continue }
      for x in left..left + scale {
        for y in up * scale..(up + 1) * scale { squares.add((x, y)) }
      }
    }
  }

  squares
}

fn on_screen(shadow: Set<(Int, Int)>) -> List<(Int, Int)> {
  shadow.keys().filter(((x, y)) => 0 <= x < 60 and y < 40)
}

// Measures an ordinary answer against README.md, with none of the generator's own sums.
fn expect_fair(number: series.Number) {
  answer = answer_of(series.puzzle_at(ordinary(number))).puppets
  expect Set.of(answer.map(hung => hung.pose.rail)).size == 3

  scenes = Lamp.all.map(lamp => answer.map(hung => shadow_of(hung, lamp)))
  var untangled = 0
  for index in 0..answer.size {
    area = scenes[0][index].size
    var alone = List<Int>(), merged = List<Int>()
    for shadows in scenes {
      layers = on_screen(shadows[index]).map(square => shadows.count(shadow => shadow.has(square)))
      alone.push(layers.count(count => count == 1))
      merged.push(layers.count(count => count > 1))
    }

    expect alone.any(count => count * 3 >= area * 2) and alone.all(count => count * 5 >= area)
    if merged.all(count => count * 3 < area) { untangled += 1 }
  }

  expect untangled <= 2
}

test "in the first generated answers, every puppet shows, and most are tangled" {
  expect_fair(each(2..=30))
}

test "the same goes for any later answer" (number: series.Number) {
  if number > 1 { expect_fair(number) }
}

fn outline(stage: Stage, lamp: Lamp) -> Set<(Int, Int)> {
  Set.of(stage.puppets.flat_map(hung => on_screen(shadow_of(hung, lamp))))
}

// Says whether this puppet can hang somewhere that keeps this lamp's outline, and not the other's.
fn can_move_unseen(answer: Stage, index: Size, lamp: Lamp) -> Bool {
  target = outline(answer, lamp)
  other_target = outline(answer, lamp.other())
  var moved = copy answer
  for rail in Rail.all {
    for left in 0..rail.length {
      for is_flipped in [false, true] {
        if not moved.rehang(index, Pose { rail, left, is_flipped }) { continue }
        if not target.has_all(shadow_of(moved.puppets[index], lamp)) { continue }
        if outline(moved, lamp) == target and outline(moved, lamp.other()) != other_target {
          return true
        }
      }
    }
  }

  false
}

// Measures a hard answer against README.md, with none of the generator's own sums.
fn expect_hard(number: series.Number) {
  puzzle = series.puzzle_at(hard(number))
  answer = answer_of(puzzle).puppets
  expect Set.of(answer.map(hung => hung.pose.rail)).size == 3

  var findable = Set<Int>()
  for lamp in Lamp.all {
    shadows = answer.map(hung => shadow_of(hung, lamp))
    var hidden = List<Int>()
    for index, shadow in shadows {
      layers = on_screen(shadow).map(square => shadows.count(other => other.has(square)))
      if layers.count(count => count == 1) * 3 >= shadow.size * 2 { findable.add(index) }
      if layers.count(count => count > 1) == shadow.size { hidden.push(index) }
      expect (puzzle.hiding_lamp(index) == lamp) == hidden.has(index)
    }

    expect hidden.any(index => can_move_unseen(answer_of(puzzle), index, lamp))
  }

  expect findable.size == answer.size
}

test "in hard 1 to 100, each lamp hides a puppet, all can be found, and neither scene is enough" {
  set_time_limit(120s)
  expect_hard(each(1..=100))
}

test "the same goes for any later hard puzzle" (number: series.Number) {
  set_time_limit(120s)
  expect_hard(number)
}
