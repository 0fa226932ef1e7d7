// A flat puppet, cut from a grid of squares.

// Every puppet fits on the shortest rail.
pub type Width = Int where 1 <= it <= 20

// `rows` goes from the floor up, so a puppet that hangs in the air begins with empty rows.
pub type Puppet { pub readonly name: Text, pub readonly width: Width, rows: List<List<Bool>> }

// Cuts a puppet from a drawing in which # is solid. Its lowest row hangs `lift` squares above the
// floor.
pub fn Puppet.new(name: Str, lift: Size, drawing: Str) -> Puppet {
  lines = drawing.lines()
  width = Width.of(lines[0].size) else panic("{name} is too wide or too narrow")
  var rows = List.filled(lift, List<Bool>())
  for line in reverse lines {
    if line.size != width { panic("{name} has rows of different widths") }
    rows.push(line.bytes.map(square => square == '#'))
  }

  Puppet { name, width, rows }
}

// `x` counts from the puppet's left edge, and `y` from the floor. All around it is air.
pub fn Puppet.is_solid(self, x: Int, y: Int) -> Bool {
  0 <= y < @rows.size and 0 <= x < @rows[y].size and @rows[y][x]
}

// How far its top is from the floor.
pub fn Puppet.height(self) -> Size { @rows.size }

// How many of its squares are solid.
pub fn Puppet.area(self) -> Size { @rows.sum(row => row.count(is_solid => is_solid)) }

test "a drawing is read from the floor up" {
  hook = Puppet.new("hook", 2, "##\n#.")
  expect hook.width == 2 and hook.height() == 4 and hook.area() == 3
  x = each(-1..4)
  y = each(-1..6)
  expect hook.is_solid(x, y) == [(0, 2), (0, 3), (1, 3)].has((x, y))
}
