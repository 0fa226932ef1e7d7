// The rails behind the screen, and the puppets that hang on them.
import ./puppet { Puppet }

// The rails, from the screen toward the lamps. A rail enlarges shadows `scale` times, and either
// lamp pushes them `shift` squares to the side. Enlarged, each rail is as long as the screen.
pub table Rail | scale: Int | shift: Int | length: Int {
  far          | 1          | 1          | 60
  middle       | 2          | 7          | 30
  near         | 3          | 13         | 20
}

// A distance from a rail's left end, in a puppet's squares.
pub type Spot = Int where 0 <= it < 60

pub data Pose { rail: Rail, left: Spot, is_flipped: Bool = false }
pub data Hung { puppet: Frozen<Puppet>, pose: Pose }

pub fn Hung.right(self) -> Int { @pose.left + @puppet.width }

pub type Stage { pub readonly puppets: List<Hung> }
  claim every hung in @puppets { is_on_rail(hung) }
  claim every i in 0..@puppets.size {
    every j in 0..@puppets.size { i == j or are_apart(@puppets[i], @puppets[j]) }
  }

spec fn is_on_rail(hung: Hung) -> Bool {
  hung.pose.left + hung.puppet.width <= hung.pose.rail.length
}

spec fn are_apart(a: Hung, b: Hung) -> Bool {
  a.pose.rail != b.pose.rail
    or a.pose.left + a.puppet.width <= b.pose.left
    or b.pose.left + b.puppet.width <= a.pose.left
}

pub fn Stage.new() -> Stage { Stage { puppets: [] } }

// Says whether `hung` could hang here, in place of the puppet at `index` if there is one.
fn Stage.has_room(self, index: Size, hung: Hung) -> Bool {
  claim result
    == (is_on_rail(hung)
      and every i in 0..@puppets.size { i == index or are_apart(hung, @puppets[i]) })

  for i, other in @puppets {
    is_beside = i != index and other.pose.rail == hung.pose.rail
    if is_beside and other.pose.left < hung.right() and hung.pose.left < other.right() {
      return false
    }
  }

  hung.right() <= hung.pose.rail.length
}

// Hangs another puppet, or returns false if there's no room for it there.
pub fn Stage.add(edit self, hung: Hung) -> Bool {
  claim @puppets == if result { old @puppets + [hung] } else { old @puppets }

  if not @has_room(@puppets.size, hung) { return false }
  @puppets.push(hung)
  true
}
