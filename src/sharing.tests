// These tests run several programs at once, on a simulated machine with one disk.
import tasks
import extra/tui
import server/scenarios { HostProcess, becomes_true, run_command, start_command }
import ./main
import ./wins { listed, opened }

fn screen(game: HostProcess) -> Text {
  var pane = tui.Pane.new(80, 24, 0)
  _ = pane.push(game.terminal_output().bytes)
  pane.frame(0).text()
}

fn press(game: HostProcess, keys: Str, expected: Str) {
  game.type_text(keys)
  expect becomes_true(1s, () => screen(game).contains(expected))
}

fn open_game() -> HostProcess {
  game = start_command("", has_terminal: true)
  press(game, "", "FLOWING")
  game
}

test "two games that are open at once both keep their wins, though they're killed" with scenarios {
  set_time_limit(120s)
  scenarios.run(main.main, autostart: false, settings: ["HOME=/home/ann"], () => {
    (first, second) = (open_game(), open_game())
    first.type_text("c1{"s".repeat(12)}p")
    second.type_text("c2{"s".repeat(17)}p")
    scenarios.wait(20s + 25ms)
    first.type_text("w".repeat(11))
    second.type_text("w".repeat(14))
    scenarios.wait(50s)
    press(first, "", "Silver in 1:07.0")
    press(second, "", "Gold in 0:51.3")
    first.signal(:kill)
    second.signal(:kill)

    third = open_game()
    press(third, "c", "1:07.0    silver")
    press(third, "", "0:51.3    gold")
    third.type_text("q")
    expect third.wait_for_exit(1s) == 0
  })
}

// A program that wins as its argument says, and then lists the times. It exits with 0 if they're
// saved.
fn winner() -> u8 {
  var records = opened()
  for argument in Env.args() {
    records.save_win([wins.gold_win, wins.silver_win, wins.second_win][argument.to_int() else 0])
  }

  Console.print("{listed(records)}")
  if records.trouble is none { 0 } else { 1 }
}

test "of two games that save at once, either may be killed, and no saved time is lost"
    with scenarios {
  scenarios.run(winner, autostart: false, settings: ["HOME=/home/ann"], () => {
    expect run_command("1").exit_code == 0
    saved = simulate(() => tasks.map_index(2, index => run_command("{2 * index}").exit_code == 0))

    after = run_command("")
    firsts = if saved[0] { [420, 420] } else { [420, 670] }
    seconds = if saved[1] { [513, 513] } else { [513, 0] }
    expect after.exit_code == 0
    expect firsts.any(one => seconds.any(two => after.stdout == "[{one}, {two}, 0, 0, 0]\n"))

    // Nothing that was left behind stands in the way of the next win.
    expect run_command("0 2").exit_code == 0 and run_command("").stdout == "[420, 513, 0, 0, 0]\n"
  })
}
