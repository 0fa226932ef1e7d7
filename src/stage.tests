import ./helpers { bar, stage_of }

test "puppets on one rail may touch, but not overlap" {
  var stage = Stage.new()
  expect stage.add(bar(4, :middle, 10))
  left = each(0..20)
  expect stage.add(bar(3, :middle, left)) == (left <= 7 or left >= 14)
}

test "puppets on different rails may hang behind each other" {
  var stage = Stage.new()
  for rail in Rail.all { expect stage.add(bar(4, rail, 10)) }
}

test "a puppet can't hang past the end of its rail" {
  (rail, last) = each((Rail.far, 56), (Rail.middle, 26), (Rail.near, 16))
  var stage = Stage.new()
  expect not stage.add(bar(4, rail, last + 1))
  expect stage.add(bar(4, rail, last))
}

test "a puppet slides a square at a time, hops its neighbor, and stops at the end" {
  var stage = stage_of([bar(4, :near, 3), bar(5, :near, 9)])
  for left in [4, 5, 14, 15, 16] {
    expect stage.slide(0, :right) and stage.puppets[0].pose.left == left
  }

  expect not stage.slide(0, :right)
  for left in [15, 14, 5, 4, 3, 2, 1, 0] {
    expect stage.slide(0, :left) and stage.puppets[0].pose.left == left
  }

  expect not stage.slide(0, :left)
}

test "a puppet that changes rails keeps the middle of its shadow where it was" {
  var stage = stage_of([bar(4, :far, 22)])
  for (rail, left) in [(Rail.middle, 10), (Rail.near, 6), (Rail.far, 22)] {
    expect stage.move_to_rail(0, rail) and stage.puppets[0].pose.left == left
  }
}

test "it hangs beside a puppet that's in the way" {
  var stage = stage_of([bar(4, :far, 22), bar(5, :middle, 11)])
  expect stage.move_to_rail(0, :middle)
  expect stage.puppets[0].pose == Pose { rail: :middle, left: 7 }
}

test "a rail with no gap that's wide enough refuses it" {
  var stage = stage_of([bar(8, :far, 22), bar(6, :near, 7)])
  expect not stage.move_to_rail(0, :near)
  expect stage.puppets[0].pose == Pose { rail: :far, left: 22 }
}

test "the puppets in the way are those that it would overlap, and not those that it would touch" {
  stage = stage_of([bar(4, :far, 0), bar(3, :far, 5), bar(3, :far, 10), bar(20, :near, 0)])
  cases: List<(Spot, List<Size>)> = [(1, []), (2, [1]), (6, [1]), (7, [1, 2]), (8, [2]), (13, [])]
  for (left, others) in cases {
    expect stage.in_the_way(0, Pose { rail: :far, left }) == others
  }
}

type Step = slide(Side) | move_to(Rail) | flip

test "no stretch of rail ever holds two puppets" (steps: List<(u8, Step)>) {
  var stage = stage_of([bar(9, :near, 0), bar(8, :near, 10), bar(20, :middle, 3), bar(1, :far, 59)])
  for (choice, step) in steps {
    index = choice % 4
    match step {
      :slide(side) => _ = stage.slide(index, side)
      :move_to(rail) => _ = stage.move_to_rail(index, rail)
      :flip => stage.flip(index)
    }

    var taken = Set<(Rail, Int)>()
    for hung in stage.puppets {
      for spot in hung.pose.left..hung.right() { taken.add((hung.pose.rail, spot)) }
    }

    expect taken.size == 9 + 8 + 20 + 1
  }
}
