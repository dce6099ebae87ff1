// These tests run the real main on a fake terminal.
import ./fake_terminal { last_screen }
import ./plan { ctrl_c }

with main

test "q quits, and the terminal is put back" {
  // If the q were lost, the program would rightly keep running.
  run_as_written()
  Stdin.after(1s, "\x1b[B")
  Stdin.after(2s, "q")
  expect main() == 0 and Terminal.mode is :normal
  expect Stdout.out.contains("about 45 words")
}

test "Ctrl-C isn't a success" {
  run_as_written()
  Stdin.after(1s, ctrl_c)
  expect main() == 130
}

test "the terminal is put back after SIGTERM" {
  run_as_written()  // If the signal were lost, the program would rightly keep running.
  Signals.after(1s, :term)
  _ = main()
  expect Terminal.mode is :normal and Signals.exit_signal == :term
}

test "it says so if there's no terminal" {
  Terminal.attached = false
  expect main() == 1 and Log.lines.any(line => line.contains("can't use the terminal"))
}

test "a pace that's out of range is refused" {
  Env.arguments = ["--pace", each("4", "301", "brisk")]
  expect main() == 2
}

test "the league is Club, unless an option names another" {
  run_as_written()
  (arguments, name) = each((List<Text>(), "Club"), (["--league", "county"], "County"))
  Env.arguments = arguments
  Stdin.after(1s, "q")
  expect main() == 0 and last_screen().text().contains("League   {name}")
}

test "any other league is refused" {
  Env.arguments = ["--league", each("world", "", "c")]
  expect main() == 2
}
