fn bar(width: Size, rail: Rail, left: Spot) -> Hung {
  Hung { puppet: Frozen.of(Puppet.new("bar", 0, "#".repeat(width))), pose: Pose { rail, left } }
}

test "puppets on one rail may touch, but not overlap" {
  var stage = Stage.new()
  expect stage.add(bar(4, :middle, 10))
  left = each(0..20)
  expect stage.add(bar(3, :middle, left)) == (left <= 7 or left >= 14)
}

test "puppets on different rails may hang behind each other" {
  var stage = Stage.new()
  for rail in Rail.all { expect stage.add(bar(4, rail, 10)) }
}

test "a puppet can't hang past the end of its rail" {
  (rail, last) = each((Rail.far, 56), (Rail.middle, 26), (Rail.near, 16))
  var stage = Stage.new()
  expect not stage.add(bar(4, rail, last + 1))
  expect stage.add(bar(4, rail, last))
}
