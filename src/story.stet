// The first puzzle. By the second lamp, the man crosses the gap to the woman, and the heart that
// was hidden in the tree swallows the lightning.
import ./puppet { Puppet }
import ./puzzle { Puzzle }
import ./stage { Hung, Pose, Stage }

pub fn quarrel_and_embrace() -> Puzzle {
  var start = Stage.new(), answer = Stage.new()
  for role in roles {
    puppet = Frozen.of(Puppet.new(role.name, role.lift, role.drawing))
    if not start.add(Hung { puppet, pose: role.start }) { panic("no room to start {role.name}") }
    if not answer.add(Hung { puppet, pose: role.answer }) { panic("no room for {role.name}") }
  }

  Puzzle.of(start, answer) else panic("the story starts solved")
}

data Role { name: Text, lift: Size = 0, drawing: Text, start: Pose, answer: Pose }

const roles: List<Role> = [
  Role {
    name: "woman",
    start: Pose { rail: :far, left: 38, is_flipped: true },
    answer: Pose { rail: :far, left: 3 },
    drawing: """
      ...###............
      ...###.####.......
      ....########......
      .....########...#.
      .....#########..#.
      .....########..###
      ......#####....###
      ......#######...##
      .......####....###
      ......####....###.
      .....###########..
      .....##########...
      .....######.......
      ......####........
      ......####........
      ......####........
      .....######.......
      .....######.......
      ....########......
      ...##########.....
      .############.....
      ##############....
      ....##...##.......
      ....###..###......
      """,
  },
  Role {
    name: "man",
    start: Pose { rail: :far, left: 27, is_flipped: true },
    answer: Pose { rail: :middle, left: 6 },
    drawing: """
      .....###..
      .....###..
      ....#####.
      .....###..
      ....####..
      ......###.
      ....######
      #####.####
      ......####
      ......###.
      ......#.#.
      ......#.#.
      .....##.##
      """,
  },
  Role {
    name: "bolt",
    lift: 28,
    start: Pose { rail: :far, left: 20, is_flipped: true },
    answer: Pose { rail: :far, left: 21 },
    drawing: """
      ....###
      ...###.
      ..###..
      .###...
      ######.
      ..###..
      .###...
      .##....
      ##.....
      #......
      """,
  },
  Role {
    name: "heart",
    lift: 9,
    start: Pose { rail: :middle, left: 16 },
    answer: Pose { rail: :near, left: 9 },
    drawing: """
      ##.##
      #####
      .###.
      ..#..
      """,
  },
  Role {
    name: "tree",
    start: Pose { rail: :far, left: 0 },
    answer: Pose { rail: :far, left: 37 },
    drawing: """
      ......########......
      ..###############...
      .##################.
      .##################.
      ####################
      ####################
      .##################.
      ####################
      ####################
      .##################.
      ..###.##########.##.
      .......######..##...
      ........####..##....
      .........###.##.....
      ..........####......
      ..........###.......
      ..........###.......
      ..........###.......
      ..........###.......
      ..........###.......
      ..........###.......
      ..........###.......
      ..........###.......
      ..........###.......
      ..........###.......
      ..........###.......
      ..........###.......
      ..........###.......
      ..........###.......
      ..........###.......
      ..........###.......
      ..........###.......
      ..........###.......
      ..........###.......
      ..........###.......
      ..........###.......
      ..........###.......
      .........#####......
      .........#####......
      ........#######.....
      """,
  },
]
