// Types into the built program, PROGRAM, on a terminal of its own, and checks what it draws.
import exec
import net
import settings
import tasks
import extra/tui

const up = "\x1b[A"
const down = "\x1b[B"
const right = "\x1b[C"
const left = "\x1b[D"
const story_solution = "4{down}{left}1f{down}2f{down}5{right}..3f{right}1{up}2{right.repeat(4)}"

// Plays the program's output on `screen`, which is a terminal emulator, until that shows `text`.
fn wait_for(terminal: net.Conn, edit screen: tui.Pane, text: Str) {
  while not screen.frame(0).text().contains(text) {
    output = tasks.limit_waits(10s, () => terminal.next()) catch _ { none }
    _ = screen.push(output else panic("it didn't show {text}, but {screen.frame(0).text()}"))
  }
}

fn main() {
  program = settings.program("PROGRAM") else panic("PROGRAM isn't set")
  options = exec.Start {
    input: :terminal,
    output: :terminal,
    rows: 24,
    columns: 80,
    input_permit: exec.any_input(),
  }

  :started(child) = exec.start(program, options) else panic("it didn't start")
  terminal = Exec.stream(child, :input) else panic("it has no terminal")
  var screen = tui.Pane.new(80, 24, 0)
  wait_for(terminal, edit screen, "The quarrel")
  terminal.add(story_solution.bytes)
  wait_for(terminal, edit screen, "Bravo!")

  terminal.add("na".bytes)
  wait_for(terminal, edit screen, "Hung the rabbit")
  terminal.add("2a3a".bytes)
  wait_for(terminal, edit screen, "Bravo!")
  terminal.add("rp".bytes)

  // Each of these generates a puzzle, and most have the largest cast.
  terminal.add("nf".repeat(40).bytes)
  wait_for(terminal, edit screen, "Puzzle 41")

  for number in 1..=100 {
    key = if number == 1 { "s" } else { "n" }
    pressed_at = Clock.monotonic()
    terminal.add(key.bytes)
    wait_for(terminal, edit screen, "Hard {number}")
    waited = Clock.monotonic() - pressed_at
    if waited > 250ms { panic("hard {number} took {waited} to open") }
  }

  terminal.add("fsq".bytes)
  wait_for(terminal, edit screen, "Puzzle 41")
  wait_for(terminal, edit screen, "41 puzzles under")
  terminal.add("y".bytes)

  // Read to the end, since it can't end while the terminal's buffer is full.
  while tasks.limit_waits(10s, () => terminal.next()) is not none {}
  if not exec.wait_for_end(child) is :exited(0) { panic("it didn't end cleanly") }
}
