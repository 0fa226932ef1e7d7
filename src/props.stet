// The puppets that generated puzzles draw from. Each is at most 13 squares tall with its lift, so
// that its shadow fits on the screen from any rail, and none is its own mirror image. Each is
// at most 9 squares wide, which the proof in solver.stet needs.

pub data Prop { name: Text, lift: Size = 0, drawing: Text }

pub const props: List<Prop> = [
  Prop {
    name: "cat",
    drawing: """
      #.#....
      ###...#
      ###...#
      .###..#
      .####.#
      .#####.
      """,
  },
  Prop {
    name: "dog",
    drawing: """
      ..#.....
      ###....#
      ###...#.
      .######.
      ..#####.
      ..#...#.
      .##..##.
      """,
  },
  Prop {
    name: "rabbit",
    drawing: """
      .#.#..
      .#.#..
      .###..
      ####..
      ..###.
      ..####
      .####.
      """,
  },
  Prop {
    name: "goose",
    drawing: """
      .##.....
      ###.....
      ..#.....
      ..#....#
      ..######
      ..#####.
      ....#...
      ...##...
      """,
  },
  Prop {
    name: "giraffe",
    drawing: """
      ..#....
      ###....
      ###....
      ..#....
      ..#....
      ..#....
      ..##...
      ..#####
      ..####.
      ..#..#.
      ..#..#.
      ..#..#.
      """,
  },
  Prop {
    name: "house",
    drawing: """
      ...#.#.
      ..####.
      .#####.
      #######
      .#####.
      .#.###.
      .###.#.
      .###.#.
      """,
  },
  Prop {
    name: "palm",
    drawing: """
      .##.##.
      #..#..#
      ..###..
      .#.#.#.
      ...#...
      ...#...
      ....#..
      ....#..
      ....#..
      ...###.
      """,
  },
  Prop {
    name: "boat",
    drawing: """
      ...#....
      ...##...
      ...###..
      ...####.
      ...#....
      ########
      .######.
      """,
  },
  Prop {
    name: "dancer",
    drawing: """
      #.....
      #.##..
      #.##..
      .##...
      ..###.
      ..##.#
      .####.
      ######
      ..#.#.
      ..#..#
      ..#...
      """,
  },
  Prop {
    name: "bird",
    lift: 8,
    drawing: """
      ....##.
      .#.##..
      ######.
      ..###.#
      """,
  },
  Prop {
    name: "moon",
    lift: 8,
    drawing: """
      .###
      ##..
      ##..
      ##..
      .###
      """,
  },
  Prop {
    name: "kite",
    lift: 5,
    drawing: """
      ..#..
      .###.
      #####
      .###.
      ..#..
      ...#.
      ..#..
      .#...
      """,
  },
  Prop {
    name: "fish",
    lift: 5,
    drawing: """
      ..##...
      .####.#
      #.#####
      .####.#
      """,
  },
]
