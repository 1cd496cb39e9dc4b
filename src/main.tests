// These tests run the real main on a fake terminal. Time is simulated, so waiting takes no time.
import sockets { FakeSignals }
import system { FakeDisk, FakeLog, FakeStdin, FakeStdout }
import tasks
import unix { FakeTerminal }
import ./times_file { env_with_home, file_contents, move_file_away, put_in_file }

with Env = env_with_home(),
  Fs, Disk, FileInfo, FileControl = FakeDisk.new(),
  Log = FakeLog.new(),
  Signals = FakeSignals.new(),
  Stdin = FakeStdin { input: [], stays_open: true },
  Stdout, Console = FakeStdout.new(),
  Terminal = FakeTerminal.new()

test "q quits, and the terminal is put back" {
  // If the q were lost, the program would rightly keep running.
  run_as_written()
  Stdin.after(1s, " ")
  Stdin.after(2s, each("q", "Q"))
  expect main() == 0 and Terminal.mode is :normal
  expect Stdout.out.contains("km/h")
}

test "Ctrl-C isn't a success" {
  run_as_written()
  Stdin.after(1s, "\x03")
  expect main() == 130
}

test "q saves a win once a bad file is moved away, but Ctrl-C doesn't" {
  set_time_limit(120s)
  (key, exit_code, is_saved) = each(("q", 0, true), ("\x03", 130, false))
  run_as_written()
  put_in_file("junk")

  Stdin.after(1s, "c1{"s".repeat(12)}p")
  Stdin.after(21s, "w".repeat(11))
  Stdin.after(71s, key)
  (code, _) = tasks.all(
    () => main(),
    () => {
      _ = tasks.sleep(70s)
      expect Stdout.out.contains("This win wasn't saved.")
      move_file_away()
    },
  )

  expect code == exit_code and (file_contents() is not none) == is_saved
}

test "the terminal is put back after SIGTERM" {
  run_as_written()  // If the signal were lost, the program would rightly keep running.
  Signals.after(1s, :term)
  _ = main()
  expect Terminal.mode is :normal and Signals.exit_signal == :term
}

test "it says so if there's no terminal" {
  Terminal.attached = false
  expect main() == 1 and Log.lines.any(line => line.contains("can't use the terminal"))
}
