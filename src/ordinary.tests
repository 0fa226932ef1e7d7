import ./helpers { bar, stage_of }
import ./light { screen_height, screen_width, shades }
import ./props { props }
import ./puppet { Puppet }
import ./stage { Hung, Pose, Rail }

test "a seed always gives the same puzzle, and another seed gives another" {
  expect from_seed(7, 4) == from_seed(7, 4)
  expect from_seed(7, 4) != from_seed(8, 4)
}

test "any seed gives different puppets in a row, and two different targets" (
  seed: Int,
  size: CastSize,
) {
  puzzle = from_seed(seed, size)
  expect Set.of(puzzle.start.puppets.map(hung => hung.puppet.name)).size == size
  expect puzzle.start.puppets.all(hung => hung.pose.rail == :far)
  expect not puzzle.is_solved_by(puzzle.start)

  var differences = 0
  for x in 0..screen_width {
    for y in 0..screen_height {
      if puzzle.wants_dark(:first, x, y) != puzzle.wants_dark(:second, x, y) { differences += 1 }
    }
  }

  expect differences > 0
}

test "an arrangement is unfair if a puppet is hidden by either lamp" {
  // The bar on the near rail shades 13 to 27 by the first lamp, and just 0 and 1 by the second.
  wide = bar(5, :near, 0)
  expect not is_fair(stage_of([wide]))

  // This one shades 28 to 42, and 2 to 16.
  cover = bar(5, :near, 5)
  expect is_fair(stage_of([cover, bar(4, :far, 20)]))
  expect not is_fair(stage_of([cover, bar(4, :far, each(6, 30))]))
}

test "a prop that shows fairly from the near rail reaches higher than any line-up" {
  prop = props[each(0..props.size)]
  puppet = Frozen.of(Puppet.new(prop.name, prop.lift, prop.drawing))
  is_flipped = each(false, true)
  for left in 0..=Rail.near.length - puppet.width {
    hung = Hung { puppet, pose: Pose { rail: :near, left, is_flipped } }
    if not is_fair(stage_of([hung])) { continue }
    columns = List.filled_by(screen_width, x => x)
    rows = List.filled_by(screen_height, y => y).filter(y => y >= screen_height / 3)
    expect Lamp.all.any(lamp => columns.any(x => rows.any(y => shades(hung, lamp, x, y))))
  }
}

test "a puppet is tangled if a third of its shadow falls on another's" {
  // By the first lamp, the far bar's shadow begins one square to the right of its spot.
  (left, count) = each((22, 0), (23, 1))
  expect tangled_count(stage_of([bar(5, :near, 5), bar(6, :far, left)])) == count
}
