// What u does, as the player sees it. past.tests compares going back with a model.
import system { FakeDisk, FakeLog }
import ./games { is_same, too_late }
import ./palette
import ./player { Player, after_pressing, down, player_at, up }
import ./times_file { env_with_home }
import ./units { tick_time }
import ./wins { Drive }

with Env = env_with_home(), Fs, Disk, FileInfo, FileControl = FakeDisk.new(), Log = FakeLog.new()

const nothing_left = "There's nothing to take back."

// Drives on from a pause for this long, and pauses again.
fn Player.go_on(edit self, time: Duration) {
  @press("p")
  @wait(time)
  @press("p")
}

fn free_play_at(time: Duration) -> Player {
  var player = after_pressing("p")
  player.go_on(time)
  player
}

fn sped_up_too_soon(time_since: Duration) -> Player {
  var player = after_pressing("c5")
  player.set_pace(16)
  player.skip(20s)
  player.set_pace(32)
  player.wait(time_since)
  player
}

test "u takes back a tap of the brakes, and leaves no sign of its jam" {
  var player = free_play_at(8s)
  at_eight = player.picture()
  player.go_on(2s)
  player.press(" ")
  player.go_on(3s)
  expect player.sees("JAM")

  player.press("{each("", "p")}{each("u", "U")}")
  player.wait(1s)
  expect player.sees_all(["FLOWING PAUSED", "traffic 50-50 km/h"]) and player.picture() == at_eight
  player.press("p")
  player.skip(60s)
  expect player.sees("FLOWING") and not player.sees("PAUSED")
}

test "u can go back to the middle of a tap, and the same jam follows" {
  var player = free_play_at(10s)
  player.press(" ")
  player.go_on(6s)
  first_time = player.picture()

  player.press("u")
  expect player.sees_all(["PAUSED", "pace BRAKING", "speed 21 km/h", "gap 17 m"])
  expect not player.sees("JAM")
  player.go_on(1s)
  expect player.sees_line("speed 0 km/h")
  player.go_on(4s)
  expect player.sees_all(["JAM 0:03", "speed 23 km/h", "gap 73 m"])
  expect player.app.game.judge.jam_ticks / 2 == 38 and player.picture() == first_time
}

test "u takes back added cars and a change of pace, once it goes back past them" {
  var player = free_play_at(10s)
  player.press("+++{down.repeat(5)}")
  player.go_on(7s)
  player.press("u")
  expect player.sees_all(["cars 25", "pace 40 km/h", "JAM"])
  player.press("u")
  expect player.sees_all(["cars 22", "pace 50 km/h", "FLOWING"])
}

test "u takes back speeding up too soon" {
  var player = sped_up_too_soon(3s)
  player.press("pu")
  expect player.sees_all(["0:18.0 PAUSED", "pace 16 km/h", "speed 16 km/h", "gap 4 m"])
  player.go_on(5s)
  expect player.sees_all(["0:23.0 PAUSED", "speed 16 km/h", "gap 54 m"])
}

test "keys that were pressed at the very moment that u goes back to stay pressed" {
  var player = sped_up_too_soon(5s)
  player.press("pu")
  expect player.sees_all(["0:20.0 PAUSED", "pace 32 km/h"])
}

test "u goes back no more than 30 seconds before the latest time" {
  var player = after_pressing("c1p")
  player.skip(50s)
  player.press("p")
  for clock in ["0:45.0", "0:40.0", "0:35.0", "0:30.0", "0:25.0", "0:20.0"] {
    player.press("u")
    expect player.sees_line("{clock} PAUSED") and not player.sees(nothing_left)
  }

  player.press("u")
  expect player.sees_all(["0:20.0 PAUSED", nothing_left])
  player.go_on(2s)
  expect player.sees("0:22.0")
  player.press("u")
  expect player.sees_line("0:20.0 PAUSED") and not player.sees(nothing_left)
}

test "u takes the result away, and time can be up again" {
  var player = after_pressing("")
  player.drive("c1", [(50, 0)])
  result = player.picture()
  player.press("u")
  expect player.sees_all(["2:55.0 PAUSED", "speed 50 km/h", "gap 33 m"])
  expect not player.sees("Time is up")
  player.press("p")
  player.wait(5s)
  expect player.sees("Time is up at 3:00.0") and player.picture() == result
}

test "with less than five seconds driven, u goes back to the start and no further" {
  var player = after_pressing(each("p", "c1", "c5"))
  start = player.picture()
  player.go_on(1s)
  player.press(up)
  player.go_on(2s)
  expect player.sees_line("pace 52 km/h")
  player.press("u")
  expect player.sees_line("pace 50 km/h") and player.picture() == start
}

test "u doesn't take back r, or a choice from the list" {
  (first, again, fresh) = each(
    (" ", "r", ""),
    (" ", "c0", ""),
    (" ", "c2", "c2"),
    ("c1p", "r", "c1"),
    ("c1p", "c1", "c1"),
    ("c1p", "c0", ""),
  )

  var player = after_pressing(first), other = after_pressing("{fresh}u")
  player.wait(6s)
  expect player.sees("JAM")
  player.press("{again}u")
  expect player.sees_all(["PAUSED", nothing_left]) and player.picture() == other.picture()
  expect is_same(player.app.game, other.app.game)
}

test "with nothing to take back, u only pauses, and says so until three seconds after the last" {
  (start, pause) = each((" s+", "p"), ("c1 s", ""))
  size = each((80, 24), (40, 12))
  var player = player_at(size, "{start}u"), paused = player_at(size, "{start}{pause}")
  player.wait(2s)
  player.press("u")
  player.wait(3s - tick_time)
  expect player.sees_all(["PAUSED", nothing_left])
  player.wait(tick_time)
  expect player.picture() == paused.picture() and is_same(player.app.game, paused.app.game)
}

test "u's notice goes once the game goes on, and doesn't follow you into the list or a new game" {
  var player = after_pressing("u{each("p", "c", "r", "c1")}")
  player.wait(tick_time)
  expect not player.sees(nothing_left)
}

test "u takes back the notice about + and - too" {
  var player = after_pressing("c1p")
  player.wait(1s)
  player.press("+u")
  expect not player.sees("fixed") and player.sees("u undo")
}

test "in the list, u does nothing, and the list leaves as much to take back" {
  start = each(" ", "c1p")
  var player = after_pressing(start), other = after_pressing(start)
  player.wait(6s)
  other.wait(6s)
  if each(false, true) {
    player.press("p")
    other.press("p")
  }

  player.press("cuc")
  expect player.picture() == other.picture()
  player.press("u")
  other.press("u")
  expect player.picture() == other.picture() and is_same(player.app.game, other.app.game)
}

test "a win after u has the time that its keys give without u, and is saved" {
  var player = sped_up_too_soon(3s)
  player.press("u")
  player.drive("p", [(32, 50)])
  expect player.sees_all(["Gold in 1:39.3", "A new best!"])
  var later = after_pressing("c")
  expect later.sees_line("1:45 1:39.3 gold")
}

test "u takes away a win's result and its held seconds, but not its best time" {
  var player = after_pressing("")
  player.drive("c1", Drive.gold.paces)
  player.press("u")
  expect player.sees_all(["0:37.0 PAUSED", "held 5.0 of 10 s"]) and not player.sees("Gold in")
  player.press("p")
  player.wait(5s)
  expect player.sees_all(["Gold in 0:42.0", "Previous best: 0:42.0", "A tie doesn't beat it."])

  player.press("u")
  player.drive("{down.repeat(3)}p", [(48, 42)])
  expect player.sees_all(["Previous best: 0:42.0", "You didn't beat it."])
  var later = after_pressing("c")
  expect later.sees_line("0:55 0:42.0 gold")
}

test "u takes back a tap that made it too late, and the win that follows is green" {
  var player = after_pressing("c1")
  player.set_pace(26)
  player.skip(132s)
  player.set_pace(48)
  player.skip(41s)
  expect player.sees_all(["2:53.0", "held 4.1 of 10 s"])
  player.press(" ")
  player.wait(2s)
  expect player.top_line().ends_with("2:55.0 {too_late}")

  player.press("u")
  expect player.top_line() == "FLOWING 2:50.0 PAUSED. Press p to go on. Hold pace 48."
  expect player.sees_line("held 1.1 of 10 s")
  player.press("p")
  player.wait(9s)
  expect player.sees_all(["YOU WIN 2:58.9", "Bronze in 2:58.9"])
  expect player.headline_color() == palette.green
}
