test "every prop fits the line-up and the screen, and looks different when it's flipped" {
  prop = props[each(0..props.size)]
  lines = prop.drawing.lines()
  expect lines[0].size <= 9 and (prop.lift + lines.size) * 3 <= screen_height
  expect lines.any(line => line.bytes.reversed() != line.bytes)
}

test "every prop's name fits its column in the sidebar" {
  expect props[each(0..props.size)].name.size <= 8
}
