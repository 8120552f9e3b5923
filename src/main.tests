// Starts and stops the real main, on the fake terminal of main.fakes.
import ./screen { text_of }

with main

test "q quits, and the terminal is put back" {
  // If the q were lost, the program would rightly keep running.
  run_as_written()
  Stdin.after(1s, "j")
  Stdin.after(2s, "qq")
  expect main() == 0 and Terminal.mode is :normal
  expect Stdout.out.contains("Spring")
}

test "q still asks and quits while the terminal is too small" {
  run_as_written()
  Terminal.columns = 60
  Terminal.rows = 20
  Stdin.after(1s, "q")
  Stdin.after(2s, "q")
  expect main() == 0
  expect last_screen().any(row => text_of(row).contains("at least 80 by 24"))
  expect last_screen().any(row => text_of(row).contains("Quit?"))
}

test "Ctrl-C isn't a success" {
  run_as_written()
  Stdin.after(1s, "\x03")
  expect main() == 130
}

test "the terminal is put back after SIGTERM" {
  run_as_written()  // If the signal were lost, the program would rightly keep running.
  Signals.after(1s, :term)
  _ = main()
  expect Terminal.mode is :normal and Signals.exit_signal == :term
}

test "it says so if there's no terminal" {
  Terminal.attached = false
  expect main() == 1 and Log.lines.any(line => line.contains("can't use the terminal"))
}

test "a seed that isn't a number from 0 to 2^32 - 1 is refused" {
  Env.arguments = ["--seed", each("fern", "-1", "4294967296")]
  expect main() == 2
}

test "Esc closes the list, even with a key close behind it" {
  screen = screen_after(7, "g\x1bw")
  expect screen.any(row => text_of(row).contains("You wait for 24 hours."))
}
