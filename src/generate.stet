// What ordinary.stet and hard.stet both make their puzzles from: a cast, a random answer, the
// line-up to start from, and the checks that hold in both series. Each has its own further checks.
import random { Rng }
import ./light { Lamp, screen_height, screen_width, shades }
import ./props { props }
import ./puppet { Puppet }
import ./stage { Hung, Pose, Rail, Stage }

const troupe: List<Puppet> = props.map(prop => Puppet.new(prop.name, prop.lift, prop.drawing))

// Any six props fit side by side on the far rail.
pub type CastSize = Int where 3 <= it <= 6

// A cast like this can't wall itself in, as solver.stet proves.
pub spec fn is_small_cast(puppets: [Hung]) -> Bool {
  puppets.size <= 6 and every hung in puppets { hung.puppet.width <= 9 }
}

pub spec fn uses_every_rail(stage: Stage) -> Bool {
  every rail in Rail.all {
    any hung in stage.puppets { hung.pose.rail == rail }
  }
}

pub fn choose_cast(edit rng: Rng, size: CastSize) -> List<Frozen<Puppet>> {
  rng.sample(troupe, size).map(puppet => Frozen.of(puppet))
}

// Hangs the cast at random, on all three rails. Returns none if two of them collide.
pub fn scatter(edit rng: Rng, cast: [Frozen<Puppet>]) -> Stage? {
  require cast.size >= Rail.all.size
  claim if result is some(scattered) { uses_every_rail(scattered) }

  var rails = copy Rail.all[..]
  while rails.size < cast.size { rails.push(Rail.all[rng.below(Rail.all.size)]) }
  rng.shuffle(edit rails)

  var stage = Stage.new()
  for index, puppet in cast {
    rail = rails[index]
    pose = Pose {
      rail,
      left: rng.between(0, rail.length - puppet.width),
      is_flipped: rng.below(2) == 1,
    }

    if not stage.add(Hung { puppet, pose }) { return none }
  }

  stage
}

// Hangs the cast evenly along the far rail, where the player can see what each one is.
pub fn line_up(cast: [Frozen<Puppet>]) -> Stage {
  claim result.puppets.size == cast.size
  claim every i, puppet in cast { result.puppets[i].puppet == puppet }

  room = Rail.far.length / cast.size
  var stage = Stage.new()
  for index, puppet in cast {
    pose = Pose { rail: :far, left: index * room + (room - puppet.width) / 2 }
    if not stage.add(Hung { puppet, pose }) { panic("{puppet.name} is too wide for the line-up") }
  }

  stage
}

// A puppet can only be found from the shadow that it adds to the others'. So in either series, this
// has to hold by one of the lamps: it casts two thirds of its shadow alone.
pub fn shows_most(hung: Hung, seen: Exposure) -> Bool { seen.alone * 3 >= shadow_area(hung) * 2 }

pub fn shadow_area(hung: Hung) -> Int { hung.puppet.area() * hung.pose.rail.scale.pow(2) }

// How many squares of the screen a puppet shades by itself, and how many along with others.
pub data Exposure { alone: Size = 0, merged: Size = 0 }

pub fn exposure(stage: Stage, hung: Hung, lamp: Lamp) -> Exposure {
  var found = Exposure {}
  for x in 0..screen_width {
    for y in 0..screen_height {
      if not shades(hung, lamp, x, y) { continue }
      layers = stage.puppets.count(other => shades(other, lamp, x, y))
      if layers == 1 { found.alone += 1 } else { found.merged += 1 }
    }
  }

  found
}
