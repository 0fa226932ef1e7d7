// The two lamps, and the shadows that they throw on the screen. The lamps stand on the floor, so a
// shadow grows from the floor up.
import ./stage { Hung, Rail, Stage }

pub const screen_width = 60
pub const screen_height = 40

// The first lamp stands on the left, so it pushes shadows to the right.
pub table Lamp | push: Int {
  first        | 1
  second       | -1
}

pub table Lamp.other(self) -> Lamp {
  :first  => :second
  :second => :first
}

// Nearer the lamps, a shadow is larger and shifts farther.
claim every a: Rail, b: Rail {
  if Int(a) < Int(b) { a.scale < b.scale and a.shift < b.shift }
}

// Says whether this puppet keeps the lamp's light from a square of the screen. `x` counts from the
// screen's left edge, and `y` from the floor. This and `is_dark` are inline so that a caller's
// bounds on `x` can rule out an overflow.
pub inline fn shades(hung: Hung, lamp: Lamp, x: Int, y: Int) -> Bool {
  // Each square of the puppet, solid or not, decides its own block of the screen.
  claim every across in 0..hung.puppet.width {
    every up in 0..screen_height {
      if is_in_block(hung, lamp, across, up, x, y) { result == hung.puppet.is_solid(across, up) }
    }
  }

  // There's no shadow to either side of those blocks.
  claim if result {
    block_left(hung, lamp, 0) <= x < block_left(hung, lamp, hung.puppet.width)
  }

  rail = hung.pose.rail
  from_left = (x - lamp.push * rail.shift).floor_div(rail.scale) - hung.pose.left
  if not 0 <= from_left < hung.puppet.width { return false }
  across = if hung.pose.is_flipped { hung.puppet.width - 1 - from_left } else { from_left }
  hung.puppet.is_solid(across, y.floor_div(rail.scale))
}

// Where the shadow of whatever is `from_left` squares into a hanging puppet begins.
spec fn block_left(hung: Hung, lamp: Lamp, from_left: Int) -> Int {
  rail = hung.pose.rail
  (hung.pose.left + from_left) * rail.scale + if lamp is :first { rail.shift } else { -rail.shift }
}

spec fn is_in_block(hung: Hung, lamp: Lamp, across: Int, up: Int, x: Int, y: Int) -> Bool {
  scale = hung.pose.rail.scale
  from_left = if hung.pose.is_flipped { hung.puppet.width - 1 - across } else { across }
  left = block_left(hung, lamp, from_left)
  left <= x < left + scale and up * scale <= y < (up + 1) * scale
}

// Shadows merge, so a square is dark if any puppet shades it.
pub inline fn is_dark(stage: Stage, lamp: Lamp, x: Int, y: Int) -> Bool {
  claim result == any hung in stage.puppets { shades(hung, lamp, x, y) }

  stage.puppets.any(hung => shades(hung, lamp, x, y))
}

// A shadow can fall above the screen or beside it.
pub fn reaches_screen(hung: Hung, lamp: Lamp) -> Bool {
  claim result == any x in 0..screen_width {
    any y in 0..screen_height { shades(hung, lamp, x, y) }
  }

  for x in 0..screen_width {
    for y in 0..screen_height {
      if shades(hung, lamp, x, y) { return true }
    }
  }

  false
}

// The whole shadow of the puppet at `index` falls on the screen, and other puppets shade every
// square of it.
pub spec fn is_hidden(stage: Stage, lamp: Lamp, index: Size) -> Bool {
  hung = stage.puppets[index]
  every x in block_left(hung, lamp, 0)..block_left(hung, lamp, hung.puppet.width) {
    every y: Size { is_hidden_at(stage, lamp, index, x, y) }
  }
}

spec fn is_hidden_at(stage: Stage, lamp: Lamp, index: Size, x: Int, y: Int) -> Bool {
  if shades(stage.puppets[index], lamp, x, y) {
    0 <= x < screen_width
      and y < screen_height
      and any i, other in stage.puppets { i != index and shades(other, lamp, x, y) }
  }
}

pub fn hides(stage: Stage, lamp: Lamp, index: Size) -> Bool {
  require index < stage.puppets.size
  claim result == is_hidden(stage, lamp, index)

  hung = stage.puppets[index]
  rail = hung.pose.rail
  left = hung.pose.left * rail.scale + lamp.push * rail.shift
  for x in left..left + hung.puppet.width * rail.scale {
    invariant every done in left..x {
      every y: Size { is_hidden_at(stage, lamp, index, done, y) }
    }

    for y in 0..hung.puppet.height() * rail.scale {
      invariant every done in 0..y { is_hidden_at(stage, lamp, index, x, done) }

      if not shades(hung, lamp, x, y) { continue }
      is_on_screen = 0 <= x < screen_width and y < screen_height
      if not (is_on_screen and is_dark_without(stage, lamp, index, x, y)) {
        prove not is_hidden_at(stage, lamp, index, x, y)
        return false
      }
    }
  }

  true
}

fn is_dark_without(stage: Stage, lamp: Lamp, index: Size, x: Int, y: Int) -> Bool {
  for i, other in stage.puppets {
    if i != index and shades(other, lamp, x, y) { return true }
  }

  false
}
