// These tests run the real main on a fake terminal. Time is simulated, so waiting takes no time.
import sockets { FakeSignals }
import system { FakeEnv, FakeLog, FakeStdin, FakeStdout }
import tasks
import unix { FakeTerminal }

with Env = FakeEnv.new(),
  Log = FakeLog.new(),
  Signals = FakeSignals.new(),
  Stdin = FakeStdin { input: [], stays_open: true },
  Stdout, Console = FakeStdout.new(),
  Terminal = FakeTerminal.new()

test "q quits at once if no puzzle is under way" {
  run_as_written()
  Stdin.after(1s, each("q", "2 vhnq", "ffq", "fuq", "frq"))
  expect main() == 0 and not Stdout.out.contains("under way")
}

test "q and then y quit, and the terminal is put back" {
  // If a key were lost, the program would rightly keep running.
  run_as_written()
  Stdin.after(1s, "f")
  Stdin.after(2s, "q")
  Stdin.after(3s, "y")
  expect main() == 0 and Terminal.mode is :normal
  expect Stdout.out.contains("▀") and Stdout.out.contains("1 puzzle under way")
}

test "Ctrl-C isn't a success" {
  run_as_written()
  Stdin.after(1s, "\x03")
  expect main() == 130
}

test "the terminal is put back after SIGTERM" {
  run_as_written()  // If the signal were lost, the program would rightly keep running.
  Signals.after(1s, :term)
  _ = main()
  expect Terminal.mode is :normal and Signals.exit_signal == :term
}

test "Ctrl-C ends the program while it's asking" {
  run_as_written()
  Stdin.after(1s, "fnfnq")
  Stdin.after(2s, "\x03")
  expect main() == 130 and Stdout.out.contains("2 puzzles under way")
}

test "a pasted Ctrl-C doesn't end the program, and r and then q quits without asking" {
  run_as_written()
  Env.arguments = ["--puzzle", "2"]
  Stdin.after(1s, "f\x1b[200~\x03\x1b[201~")
  Stdin.after(2s, "q\x1b[200~\x03y\x1b[201~")
  Stdin.after(3s, "xrq")
  expect main() == 0 and Stdout.out.contains("1 puzzle under way")
}

test "a signal ends the program with a puzzle under way, whether or not it's asking" {
  run_as_written()
  Stdin.after(1s, each("f", "fq"))
  Signals.after(2s, :term)
  _ = main()
  expect Terminal.mode is :normal and Signals.exit_signal == :term
}

test "it says so if there's no terminal" {
  Terminal.attached = false
  expect main() == 1 and Log.lines.any(line => line.contains("can't use the terminal"))
}

test "--puzzle starts at a later puzzle" {
  run_as_written()
  Env.arguments = ["--puzzle", "12"]
  Stdin.after(1s, "q")
  expect main() == 0 and Stdout.out.contains("First lamp")
  expect Stdout.out.contains("Puzzle 12")
}

test "there's no puzzle 0" {
  Env.arguments = ["--puzzle", "0"]
  expect main() == 2
}

test "a bad or missing puzzle number is refused before the screen is touched" {
  arguments = each("--puzzle x", "--puzzle 9223372036854775808", "--puzzle")
  Env.arguments = arguments.words().map(word => copy word)
  expect main() == 2 and Stdout.out.is_empty()
  expect Log.lines.any(line => line.contains("--puzzle"))
}

test "--help lists both options" {
  Env.arguments = ["--help"]

  // It ends the program before main returns, which would end the test too if it weren't in a task.
  tasks.each_index(1, _ => { _ = main() })
  expect tasks.Exit.quit.calls.map(call => call.args.code) == [0]
  expect Stdout.out.contains("--puzzle N") and Stdout.out.contains("--hard N")
}

test "--hard starts at a hard puzzle" {
  run_as_written()
  (number, title) = each(("3", "Hard 3"), ("9223372036854775807", "9223372036854775807"))
  Env.arguments = ["--hard", number]
  Stdin.after(1s, "q")
  expect main() == 0 and Stdout.out.contains("Hard") and Stdout.out.contains(title)
}

test "a bad hard number, or both options, is refused before the screen is touched" {
  arguments = each(
    "--hard 0",
    "--hard x",
    "--hard 9223372036854775808",
    "--hard 2 --puzzle 3",
    "--puzzle 1 --hard 1",
  )
  Env.arguments = arguments.words().map(word => copy word)
  expect main() == 2 and Stdout.out.is_empty()
  expect Log.lines.any(line => line.contains("--hard"))
}
