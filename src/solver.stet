// The proof that a generated puzzle can be won from any position: a player who knows the answer,
// and who only picks puppets and moves them. The game never calls it.
//
// The player puts the puppets in their places one at a time, after parking the later ones out of
// the way. There's always somewhere to park, because there are seven berths, too far apart for a
// puppet to block two, and only six things to avoid: five other puppets, and the place to be
// filled.
import ./app { App }
import ./game { Move, slide_skips_nothing }
import ./generate { is_small_cast }
import ./puzzle { has_same_puppets }
import ./stage { Hung, Pose, Stage, are_apart, fits, moves_only }

pub fn win(edit app: App, answer: Stage) {
  proved require not app.id.is_story() and answer == app.game.puzzle.answer()
  claim terminates
  claim never panics
  claim app.game.is_won() and app.game.puzzle == old app.game.puzzle

  prove is_small_cast(answer.puppets)
  for index, place in answer.puppets {
    invariant app.game.puzzle == old app.game.puzzle
    invariant every done in 0..index { app.game.stage.puppets[done] == answer.puppets[done] }

    clear_the_way(edit app, index, place)
    if app.game.is_won() { return }
    bring(edit app, index, place.pose)
    if app.game.is_won() { return }
  }

  prove app.game.stage == answer
}

// Parks the puppets after `index` clear of `place`, unless the game is won on the way.
fn clear_the_way(edit app: App, index: Size, place: Hung) {
  spec before = old app.game.stage.puppets
  proved require index < app.game.stage.puppets.size and is_small_cast(app.game.stage.puppets)
  proved require place.puppet == app.game.stage.puppets[index].puppet
  claim terminates
  claim never panics
  claim app.game.puzzle == old app.game.puzzle
  claim every i in 0..=index { app.game.stage.puppets[i] == before[i] }
  claim app.game.is_won()
    or every i in index + 1..before.size { are_apart(place, app.game.stage.puppets[i]) }

  for other in index + 1..app.game.stage.puppets.size {
    invariant app.game.puzzle == old app.game.puzzle
    invariant has_same_puppets(app.game.stage, old app.game.stage)
    invariant every i in 0..=index { app.game.stage.puppets[i] == before[i] }
    invariant every i in index + 1..other { are_apart(place, app.game.stage.puppets[i]) }

    var obstacles = copy app.game.stage.puppets
    obstacles[other] = place
    bring(edit app, other, free_berth(obstacles))
    if app.game.is_won() { return }
  }
}

// Each berth is nine squares wide, with at least eight between it and the next.
const berths: List<Pose> = [
  Pose { rail: :far, left: 0 },
  Pose { rail: :far, left: 17 },
  Pose { rail: :far, left: 34 },
  Pose { rail: :far, left: 51 },
  Pose { rail: :middle, left: 0 },
  Pose { rail: :middle, left: 17 },
  Pose { rail: :near, left: 0 },
]

fn blocks(hung: Hung, berth: Pose) -> Bool {
  hung.pose.rail == berth.rail and hung.pose.left < berth.left + 9 and berth.left < hung.right()
}

fn free_berth(obstacles: [Hung]) -> Pose {
  proved require is_small_cast(obstacles)
  claim never panics
  claim result.left + 9 <= result.rail.length
  claim every hung in obstacles { not blocks(hung, result) }

  for berth in berths {
    if not obstacles.any(hung => blocks(hung, berth)) { return berth }
  }

  proof pigeonhole_in_range(berths, berth => blocker(obstacles, berth), 0, obstacles.size)
  panic("six puppets can't block seven berths")
}

spec fn blocker(obstacles: [Hung], berth: Pose) -> Int {
  obstacles.find_where(hung => blocks(hung, berth)) else -1
}

// Brings a puppet to any pose where it fits, unless the game is won on the way.
fn bring(edit app: App, index: Size, goal: Pose) {
  proved require index < app.game.stage.puppets.size and fits(app.game.stage.puppets, index, goal)
  claim terminates
  claim never panics
  claim app.game.puzzle == old app.game.puzzle
  claim moves_only(index, old app.game.stage.puppets, app.game.stage.puppets)
  claim app.game.is_won() or app.game.stage.puppets[index].pose == goal

  app.pick(index)
  while not app.game.is_won() and app.picked_puppet().pose != goal {
    invariant app.picked == index and app.game.puzzle == old app.game.puzzle
    invariant moves_only(index, old app.game.stage.puppets, app.game.stage.puppets)
    decreases distance(app.game.stage.puppets[index].pose, goal)

    spec before = app.game.stage.puppets
    prove fits(before, index, goal)
    prove fits(before, index, Pose { ..before[index].pose, rail: goal.rail, left: goal.left })
    move = move_toward(app.picked_puppet().pose, goal)
    app.play(move)
    prove distance(app.game.stage.puppets[index].pose, goal)
        < distance(before[index].pose, goal) by {
      if move is :slide(side) {
        slide_skips_nothing(before, index, side, app.game.stage.puppets[index].pose, goal.left)
      }

      cases move
    }
  }
}

fn move_toward(pose: Pose, goal: Pose) -> Move {
  if pose.rail != goal.rail {
    if Int(pose.rail) < Int(goal.rail) { :toward_lamps } else { :toward_screen }
  } else if pose.left != goal.left {
    :slide(if pose.left < goal.left { :right } else { :left })
  } else {
    :flip
  }
}

// A rail counts for more than any distance along one, since a change of rail may land anywhere.
spec fn distance(pose: Pose, goal: Pose) -> Int {
  100 * (Int(pose.rail) - Int(goal.rail)).abs()
    + (pose.left - goal.left).abs()
    + Int(pose.is_flipped != goal.is_flipped)
}
