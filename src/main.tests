// These tests run the real main on a fake terminal. Time is simulated, so waiting takes no time.
import sockets { FakeSignals }
import system { FakeEnv, FakeLog, FakeStdin, FakeStdout }
import unix { FakeTerminal }
import extra/tui
import ./players { any_answer, enter }

with Env = FakeEnv.new(),
  Log = FakeLog.new(),
  Signals = FakeSignals.new(),
  Stdin = FakeStdin { input: [], stays_open: true },
  Stdout, Console = FakeStdout.new(),
  Terminal = FakeTerminal.new()

test "q quits, and the terminal is put back" {
  // If the q were lost, the program would rightly keep running.
  run_as_written()
  Stdin.after(1s, enter)
  Stdin.after(2s, "q")
  expect main() == 0 and Terminal.mode is :normal
  expect Stdout.out.contains("Dining room")
}

fn with_seed_7() -> FakeEnv { FakeEnv { vars: Map(), arguments: ["--seed", "7"] } }

// What the terminal showed just before it was put back.
fn last_screen() -> Text {
  var pane = tui.Pane.new(80, 24, 0)
  _ = pane.push(Stdout.out.cut_bytes("\x1b[?1049l").0)
  pane.frame(0).text()
}

test "Q quits at every stage, and on a terminal that's too small" with Env = with_seed_7() {
  run_as_written()
  set_time_limit(120s)
  (size, keys, time, last_keys, shown) = each(
    ((80, 24), " ", 2s, " ", "Your roll call"),
    ((80, 24), enter, 2s, " ", "Space stop"),
    ((80, 24), enter, 2s, "p", "Paused."),
    ((80, 24), enter, 54.5s, " ", "The power is coming back…"),
    ((80, 24), enter, 56.1s, "a", "The power is back!"),
    ((80, 24), enter, 56.1s, any_answer + enter, "of 6 seats right."),
    ((60, 20), " ", 2s, " ", "at least 80 by 24"),
  )

  Terminal.columns = size.0
  Terminal.rows = size.1
  Stdin.after(1s, keys)
  Stdin.after(time, last_keys)
  Stdin.after(time + 1s, "Q")
  Stdin.after(time + 2s, "\x03")  // If the Q does nothing, this ends the test with another code.
  expect main() == 0 and last_screen().contains(shown)
}

test "Ctrl-C isn't a success" {
  run_as_written()
  Stdin.after(1s, "\x03")
  expect main() == 130
}

test "the terminal is put back after SIGTERM" {
  run_as_written()  // If the signal were lost, the program would rightly keep running.
  Signals.after(1s, :term)
  _ = main()
  expect Terminal.mode is :normal and Signals.exit_signal == :term
}

test "it says so if there's no terminal" {
  Terminal.attached = false
  expect main() == 1 and Log.lines.any(line => line.contains("can't use the terminal"))
}

test "a whole case is played, with the power back after 55 seconds" {
  run_as_written()
  set_time_limit(120s)
  Stdin.after(1s, enter + " ")
  Stdin.after(56.1s, any_answer + enter)
  Stdin.after(57s, "q")
  expect main() == 0
  expect Stdout.out.contains("The power is back!") and Stdout.out.contains("of 6 seats right.")
}

test "a seed has to be a number" with Env = FakeEnv { vars: Map(), arguments: ["--seed", "x"] } {
  expect main() == 2
}

fn first_screen() -> Text {
  Stdout.out.clear()
  Stdin.after(1s, "q")
  expect main() == 0
  last_screen()
}

test "two runs with one seed begin alike" with Env = with_seed_7() {
  run_as_written()
  expect first_screen() == first_screen()
}

test "with no seed, each run draws its own" {
  run_as_written()
  expect first_screen() != first_screen()
}

test "the naming screen takes keys from 55.0, and no sooner" with Env = with_seed_7() {
  run_as_written()
  set_time_limit(120s)
  Stdin.after(1.05s, enter)  // The clock beats ten times a second from the start, so 0.0 is at 1s.
  Stdin.after(55.99s, "b")
  Stdin.after(56.01s, "a")
  Stdin.after(57s, "q")
  expect main() == 0
  expect last_screen().contains("Who is in chair 2?") and last_screen().contains("Ad")
}
