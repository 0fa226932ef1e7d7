// The rails behind the screen, and the puppets that hang on them.
import ./puppet { Puppet, Width }

// The rails, from the screen toward the lamps. A rail enlarges shadows `scale` times, and either
// lamp pushes them `shift` squares to the side. Enlarged, each rail is as long as the screen.
pub table Rail | scale: Int | shift: Int | length: Int {
  far          | 1          | 1          | 60
  middle       | 2          | 7          | 30
  near         | 3          | 13         | 20
}

// A distance from a rail's left end, in a puppet's squares.
pub type Spot = Int where 0 <= it < 60

pub data Pose { rail: Rail, left: Spot, is_flipped: Bool = false }
pub data Hung { puppet: Frozen<Puppet>, pose: Pose }

pub fn Hung.right(self) -> Int { @pose.left + @puppet.width }

fn Hung.overlaps(self, other: Hung) -> Bool {
  @pose.rail == other.pose.rail and other.pose.left < @right() and @pose.left < other.right()
}

pub type Stage { pub readonly puppets: List<Hung> }
  claim every hung in @puppets { is_on_rail(hung) }
  claim every i in 0..@puppets.size {
    every j in 0..@puppets.size { i == j or are_apart(@puppets[i], @puppets[j]) }
  }

spec fn is_on_rail(hung: Hung) -> Bool {
  hung.pose.left + hung.puppet.width <= hung.pose.rail.length
}

pub spec fn are_apart(a: Hung, b: Hung) -> Bool {
  a.pose.rail != b.pose.rail
    or a.pose.left + a.puppet.width <= b.pose.left
    or b.pose.left + b.puppet.width <= a.pose.left
}

pub fn Stage.new() -> Stage { Stage { puppets: [] } }

// Says whether `hung` could hang here, in place of the puppet at `index` if there is one.
fn Stage.has_room(self, index: Size, hung: Hung) -> Bool {
  claim result
    == (is_on_rail(hung)
      and every i in 0..@puppets.size { i == index or are_apart(hung, @puppets[i]) })

  for i, other in @puppets {
    if i != index and hung.overlaps(other) { return false }
  }

  hung.right() <= hung.pose.rail.length
}

// Hangs another puppet, or returns false if there's no room for it there.
pub fn Stage.add(edit self, hung: Hung) -> Bool {
  claim result == (is_on_rail(hung) and every other in old @puppets { are_apart(hung, other) })
  claim @puppets == if result { old @puppets + [hung] } else { old @puppets }

  if not @has_room(@puppets.size, hung) { return false }
  @puppets.push(hung)
  true
}

// The puppet at `index` could hang in this pose, with the others where they are.
pub spec fn fits(puppets: [Hung], index: Size, pose: Pose) -> Bool {
  moved = Hung { puppet: puppets[index].puppet, pose }
  is_on_rail(moved) and every i in 0..puppets.size { i == index or are_apart(moved, puppets[i]) }
}

// The same puppets hang in both, and all but the one at `index` are where they were.
pub spec fn moves_only(index: Size, before: [Hung], after: [Hung]) -> Bool {
  after.size == before.size and every i in 0..before.size {
    after[i].puppet == before[i].puppet and (i == index or after[i].pose == before[i].pose)
  }
}

fn Stage.can_take(self, index: Size, pose: Pose) -> Bool {
  require index < @puppets.size
  claim result == fits(@puppets, index, pose)

  @has_room(index, Hung { puppet: @puppets[index].puppet, pose })
}

// The other puppets that the one at `index` would overlap in this pose.
pub fn Stage.in_the_way(self, index: Size, pose: Pose) -> List<Size> {
  require index < @puppets.size
  claim every i in result { i < @puppets.size }
  claim every i in 0..@puppets.size {
    result.has(i) == (i != index and not are_apart(Hung { ..@puppets[index], pose }, @puppets[i]))
  }

  moved = Hung { puppet: @puppets[index].puppet, pose }
  var found = List<Size>()
  for i, other in @puppets {
    if i != index and moved.overlaps(other) { found.push(i) }
  }

  found
}

// Puts a puppet straight into a pose, or returns false if there's no room for it there.
pub fn Stage.rehang(edit self, index: Size, pose: Pose) -> Bool {
  require index < @puppets.size
  claim moves_only(index, old @puppets, @puppets)
  claim result == fits(old @puppets, index, pose)
  claim @puppets[index].pose == if result { pose } else { old @puppets[index].pose }

  if not @can_take(index, pose) { return false }
  @puppets[index].pose = pose
  true
}

// Mirrors a puppet where it hangs.
pub fn Stage.flip(edit self, index: Size) {
  require index < @puppets.size
  spec before = old @puppets[index].pose
  claim moves_only(index, old @puppets, @puppets)
  claim @puppets[index].pose == Pose { ..before, is_flipped: not before.is_flipped }

  @puppets[index].pose.is_flipped = not @puppets[index].pose.is_flipped
}

pub table Side | sign: Int {
  left         | -1
  right        | 1
}

// Slides a puppet to the next free spot on that side, which may be beyond its neighbors. Returns
// false if there's none.
pub fn Stage.slide(edit self, index: Size, side: Side) -> Bool {
  require index < @puppets.size
  spec before = old @puppets[index].pose
  claim moves_only(index, old @puppets, @puppets)
  claim @puppets[index].pose == Pose { ..before, left: @puppets[index].pose.left }
  claim if result {
    is_toward(side, before.left, @puppets[index].pose.left)
  } else {
    @puppets[index].pose == before
  }

  // It passes over no spot where it would fit.
  claim every left: Spot {
    if is_toward(side, before.left, left) and fits(old @puppets, index, Pose { ..before, left }) {
      result and not is_toward(side, left, @puppets[index].pose.left)
    }
  }

  pose = @puppets[index].pose
  var tried = pose.left
  while Spot.of(tried + side.sign) is some(next) {
    decreases if side is :left { tried } else { 60 - tried }

    if @can_take(index, Pose { ..pose, left: next }) {
      @puppets[index].pose.left = next
      return true
    }

    tried = next
  }

  false
}

pub spec fn is_toward(side: Side, from: Int, to: Int) -> Bool {
  if side is :left { to < from } else { to > from }
}

// Moves a puppet to the free spot on `rail` that leaves its shadow closest to where it was, taking
// both lamps together. Returns false if that rail has no room for it.
pub fn Stage.move_to_rail(edit self, index: Size, rail: Rail) -> Bool {
  require index < @puppets.size
  spec before = old @puppets[index].pose
  claim moves_only(index, old @puppets, @puppets)
  claim @puppets[index].pose
    == if result { Pose { ..before, rail, left: @puppets[index].pose.left } } else { before }
  claim every left: Spot {
    result or not fits(old @puppets, index, Pose { ..before, rail, left })
  }

  claim if result {
    is_closest_on_rail(old @puppets, index, @puppets[index].pose)
  }

  pose = @puppets[index].pose
  width = @puppets[index].puppet.width
  var best: Pose? = none
  for left in 0..rail.length {
    invariant every done in 0..left {
      if fits(@puppets, index, Pose { ..pose, rail, left: done }) {
        best is some(found)
          and drift(width, pose, found) <= drift(width, pose, Pose { ..pose, rail, left: done })
      }
    }

    tried = Pose { ..pose, rail, left }
    if not @can_take(index, tried) { continue }
    if best is some(other) and drift(width, pose, other) <= drift(width, pose, tried) { continue }
    best = tried
  }

  @puppets[index].pose = best else return false
  true
}

// How far apart the middles of a puppet's shadows are in two poses, in half squares.
fn drift(width: Width, from: Pose, to: Pose) -> Int {
  ((2 * from.left + width) * from.rail.scale - (2 * to.left + width) * to.rail.scale).abs()
}

// No free spot on the rail of `to` would leave the puppet's shadow closer to where it is now.
pub spec fn is_closest_on_rail(puppets: [Hung], index: Size, to: Pose) -> Bool {
  every left: Spot {
    if fits(puppets, index, Pose { ..to, left }) {
      edges_travel(puppets[index], to) <= edges_travel(puppets[index], Pose { ..to, left })
    }
  }
}

// How far a shadow's two edges move in all, with left against right. The lamps' shifts cancel out.
spec fn edges_travel(hung: Hung, to: Pose) -> Int {
  from = hung.pose
  width = hung.puppet.width
  left_edge = to.left * to.rail.scale - from.left * from.rail.scale
  right_edge = (to.left + width) * to.rail.scale - (from.left + width) * from.rail.scale
  (left_edge + right_edge).abs()
}
