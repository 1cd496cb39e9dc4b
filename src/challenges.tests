// Plays challenges through the screen, from the list to the result.
import io
import system { FakeDisk, FakeLog }
import ./game { Game }
import ./games { is_same, too_late }
import ./palette
import ./player { after_pressing, down, player_at, up }
import ./times_file { env_with_home, home }
import ./units { tick_time }
import ./wins { Drive }

with Env = env_with_home(), Fs, Disk, FileInfo, FileControl = FakeDisk.new(), Log = FakeLog.new()

test "c lists the challenges, even on a small screen" {
  var player = player_at(each((80, 24), (56, 17), (55, 16), (40, 12)), each("c", "C"))
  for line in [
    "1 22 47 km/h 0:55",
    "2 24 43 km/h 1:00",
    "3 26 39 km/h 1:15",
    "4 28 35 km/h 1:30",
    "5 30 31 km/h 1:45",
    "1-5 start 0 free play c back q quit",
  ] {
    expect player.sees_line(line)
  }

  expect not player.sees("…")
  player.press("q")
  expect player.session.has_quit()
}

test "the list explains the challenges from 56 by 17, and below that still has all five" {
  (size, explains) = each(((56, 17), true), ((55, 17), false), ((56, 16), false))
  var player = player_at(size, "c")
  expect player.sees("Win the speed back") == explains
  expect player.sees_all(["1 22 47", "2 24 43", "3 26 39", "4 28 35", "5 30 31"])
}

test "a digit in the list starts that challenge, and r starts it again" {
  (key, cars, speed, gap) =
    each(("1", 22, 36, 3), ("2", 24, 2, 1), ("3", 26, 0, 1), ("4", 28, 0, 1), ("5", 30, 0, 1))

  var player = after_pressing(" s+c{key}")
  for _ in 0..2 {
    player.wait(1s)
    for words in [
      "JAM 0:00.0 PAUSED",
      "pace 50 km/h",
      "traffic 0-69 km/h",
      "speed {speed} km/h",
      "gap {gap} m",
      "cars {cars}",
    ] {
      expect player.sees_line(words)
    }

    player.press("ps ")
    player.wait(1s)
    expect player.sees("JAM 0:01.0")
    player.press("r")
  }
}

test "the list stops the road and ignores other keys, and c goes back to things as they were" {
  var player = after_pressing("c1p"), undisturbed = after_pressing("c1p")
  player.wait(10s)
  player.press("c {down}+-prw69")
  player.wait(3s)
  player.press("c")
  expect player.sees("JAM 0:10.0") and player.sees_line("pace 50 km/h")
  player.wait(1s)
  undisturbed.wait(11s)
  expect player.sees("JAM 0:11.0") and is_same(player.app.game, undisturbed.app.game)
}

test "c and c leave a paused game paused" {
  var player = after_pressing(each("p", "c1"))
  before = player.frame().text()
  player.press("cc")
  player.wait(1s)
  expect player.sees("PAUSED") and player.frame().text() == before
}

test "c and 0 start free play afresh, where + works and the digits do nothing" {
  var player = after_pressing(each("c3c0", " ++pc0"))
  expect is_same(player.app.game, Game.new()) and player.sees_line("traffic 50-50 km/h")
  player.press("+1")
  expect player.sees_line("cars 23") and player.app.game.attempt is none
}

test "in a challenge, + and - change nothing, and say why until three seconds after the last" {
  start = "c{each(1..=5)}{each("", "p")}"
  size = each((80, 24), (40, 12))
  var player = player_at(size, start), undisturbed = player_at(size, start)
  player.press(each("+++---", "=", "_"))
  player.wait(2s)
  expect player.sees("The traffic is fixed")
  player.press("+")
  player.wait(3s - tick_time)
  expect player.sees("The traffic is fixed")
  player.wait(tick_time)
  undisturbed.wait(5s)
  expect is_same(player.app.game, undisturbed.app.game)
  expect player.frame().text() == undisturbed.frame().text() and not player.sees("+- cars")
}

test "the notice doesn't follow you into the list or another game" {
  expect not after_pressing("c1+{each("c", "r", "c0", "c0+")}").sees("fixed")
}

test "a challenge always shows its goal, and how much of the ten seconds has been held" {
  var player = player_at((each(40, 44, 45, 69, 70, 80), each(12, 24)), "c1")
  expect player.sees_line("goal 47 km/h held 0.0 of 10 s")
  player.set_pace(26)
  player.skip(20s)
  player.set_pace(48)
  player.skip(42s)
  expect player.sees_line("goal 47 km/h held 5.0 of 10 s")
  expect not player.lines()[1].contains("…")
  player.press(" ")
  player.wait(1s)
  expect player.sees_line("goal 47 km/h held 0.0 of 10 s")
}

test "the goal's line gains its bar at 45 columns, and the gold time at 70" {
  bar = "░".repeat(12)
  (columns, rest) =
    each((44, ""), (45, " {bar}"), (69, " {bar}"), (70, " {bar} challenge 3, gold 1:15"))

  var player = player_at((columns, 24), "c3")
  expect player.lines()[1] == "goal 39 km/h held 0.0 of 10 s{rest}"
}

test "a win shows its time, its medal, your previous best and what the next medal takes" {
  size = each((80, 24), (40, 12))
  var player = player_at(size, "")
  player.drive("c1", Drive.silver.paces)
  expect player.sees("YOU WIN 1:07.0")
  expect player.sees("Silver in 1:07.0") and player.sees("Gold takes 0:55.")
  expect player.sees_all(["Previous best: none", "A new best!"])
  player.drive("r", Drive.silver.paces)
  expect player.sees_all(["Silver in 1:07.0", "Previous best: 1:07.0", "A tie doesn't beat it."])
  expect not player.sees("new best")
  player.drive("r", Drive.bronze.paces)
  expect player.sees_all(["Previous best: 1:07.0", "You didn't beat it."])
  expect player.sees("Bronze in 1:26.9") and player.sees("Silver takes 1:25.")

  var later = player_at(size, "c")
  expect later.sees_all(["0:55 1:07.0 silver", "1:00 - -", "1:15 - -", "1:30 - -", "1:45 - -"])

  player.drive("r", Drive.gold.paces)
  expect player.sees("Gold in 0:42.0") and not player.sees("takes")
  expect player.sees_all(["Previous best: 1:07.0", "A new best!"]) and not player.sees("saved")
}

test "time is up at three minutes, whether or not the jam was cleared, and nothing is saved" {
  var player = player_at((40, 12), "")
  player.drive("c1", [(each(30, 50), 0)])
  expect player.sees("TIME IS UP 3:00.0") and player.sees("Time is up at 3:00.0")
  player.press("cq")
  expect not io.exists(home)
}

test "with under ten seconds left and none held, the top line says it's too late, paused or not" {
  var player = after_pressing("c1p")
  player.skip(170s)
  expect player.top_line().contains("2:50.0") and player.top_line().contains("pace")
  player.wait(tick_time)
  expect player.top_line() == "JAM 2:50.1 {too_late}"
  player.press("p")
  expect player.top_line() == "JAM 2:50.1 PAUSED. {too_late}"
  player.press("p")
  player.wait(3s - tick_time)
  expect player.top_line() == "JAM 2:53.0 {too_late}"
  player.press("u")
  expect player.top_line() == "JAM 2:48.0 PAUSED. Press p to go on. Lower pace to 20 with ↓."
}

test "a win in the last ten seconds is never called too late" {
  var player = after_pressing("c1")
  player.set_pace(26)
  player.skip(132s)
  player.set_pace(48)
  while not player.app.game.has_ended() {
    expect not player.sees("Too late")
    player.wait(tick_time)
  }

  expect player.sees("Bronze in 2:58.9") and not player.sees("Too late")
}

test "a cleared jam is green even when it's too late to win, and time being up is red" {
  var player = after_pressing("c1")
  player.set_pace(30)
  player.skip(175s)
  expect player.top_line() == "JAM CLEARED 2:55.0 {too_late}"
  expect player.headline_color() == palette.green
  player.wait(5s)
  expect player.sees("TIME IS UP 3:00.0") and player.headline_color() == palette.red
}

test "the result stays until u, r, c or q" {
  var player = after_pressing("")
  player.drive("c1", Drive.gold.paces)
  (screen, game) = (player.frame().text(), player.app.game)
  expect player.sees_line("u undo r try again c challenges q quit")
  for keys in [" ", up, down, "+", "-", "p", "0", "2", "\r", "cc"] {
    player.press(keys)
    player.wait(1s)
    expect player.frame().text() == screen and is_same(player.app.game, game)
  }

  player.press("r")
  expect player.sees("JAM 0:00.0") and not player.sees("Gold in")
}
