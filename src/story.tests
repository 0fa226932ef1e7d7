import ./light { Lamp, screen_height, screen_width }

// Draws a target, with two rows of squares to a line.
fn target(lamp: Lamp) -> Text {
  puzzle = quarrel_and_embrace()
  lines = List.filled_by(screen_height / 2, line => {
    y = screen_height - 1 - 2 * line
    cells = List.filled_by(screen_width, x => {
      match (puzzle.wants_dark(lamp, x, y), puzzle.wants_dark(lamp, x, y - 1)) {
        (false, false) => "."
        (false, true) => "▄"
        (true, false) => "▀"
        (true, true) => "█"
      }
    })

    cells.join("")
  })

  lines.join("\n")
}

test "the first lamp shows a quarrel" {
  expect target(:first) == """
    ........................................▄▄▄▄████████▄▄▄.....
    .........................▄██▀..........██████████████████...
    .......................▄██▀...........████████████████████..
    ......................▀▀███▀..........▄██████████████████▄..
    .......................██▀............▀██████████████████▀..
    ......................█▀................▀▀▀.▀██████▀▀█▄▀▀...
    ..............................................▀███.▄█▀......
    .............................██████.............███▀........
    .......███.▄▄▄▄..............██████.............███.........
    ........▀███████▄...▄......██████████...........███.........
    .........████████▀.▄█▄.......██████.............███.........
    ..........█████▄▄..▀██.....████████.............███.........
    ..........▄███▀...▄██▀.........██████...........███.........
    .........██████████▀.......████████████.........███.........
    .........▀████▀....██████████..████████.........███.........
    ..........████.................████████.........███.........
    .........██████................██████...........███.........
    .......▄████████▄..............██..██...........███.........
    ....▄████████████▄.............██..██..........▄███▄........
    ........██▄..██▄.............████..████.......▄█████▄.......
    """
}

test "the second lamp shows an embrace" {
  expect target(:second) == """
    ..............▄▄▄▄▄▄...▄▄▄▄▄▄.........▄▄▄▄████████▄▄▄.......
    ..............██████...██████........██████████████████.....
    ..............███████████████.......████████████████████....
    ..............▀▀▀█████████▀▀▀.......▄██████████████████▄....
    .................█████████..........▀██████████████████▀....
    ....................███...............▀▀▀.▀██████▀▀█▄▀▀.....
    ....................▀▀▀.....................▀███.▄█▀........
    ...............██████.........................███▀..........
    .....███.▄▄▄▄..██████.........................███...........
    ......▀████████████████.......................███...........
    .......██████████████.........................███...........
    ........█████████████.........................███...........
    ........▄███▀...▄██████.......................███...........
    .......██████████████████.....................███...........
    .....██████████..████████.....................███...........
    ........████.....████████.....................███...........
    .......██████....██████.......................███...........
    .....▄████████▄..██..██.......................███...........
    ..▄████████████▄.██..██......................▄███▄..........
    ......██▄..██▄.████..████...................▄█████▄.........
    """
}
