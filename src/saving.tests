// What the player sees of saving, when other games win too, or the file goes wrong.
import system { FakeDisk, FakeLog }
import ./player { Player, after_pressing, player_at }
import ./times_file {
  cant_read, cant_write, env_with_home, file_contents, move_file_away, put_in_file,
}
import ./wins { Drive }

with Env = env_with_home(), Fs, Disk, FileInfo, FileControl = FakeDisk.new(), Log = FakeLog.new()

// Wins challenge 1 in 1:07.0.
fn after_winning() -> Player {
  var player = after_pressing("")
  player.drive("c1", Drive.silver.paces)
  player
}

test "each game takes account of the others' wins" {
  var first = after_pressing(""), second = after_pressing("cc"), watcher = after_pressing("cc")
  first.drive("c1", Drive.gold.paces)
  second.drive("c1", Drive.silver.paces)
  expect second.sees_all(["Silver in 1:07.0", "Previous best: 0:42.0", "You didn't beat it."])
  second.drive("c2", Drive.second.paces)
  expect second.sees_all(["Gold in 0:51.3", "A new best!"])
  watcher.press("c")
  expect watcher.sees_all(["0:55 0:42.0 gold", "1:00 0:51.3 gold"])
}

test "with junk for saved times, a win is shown, and said not to be saved" {
  put_in_file("junk")
  var player = player_at(each((80, 24), (40, 12)), "c")
  expect player.sees(cant_read)
  player.drive("1", Drive.silver.paces)
  expect player.sees_all(["Silver in 1:07.0", "Previous best: unknown", "Gold takes 0:55."])
  expect player.sees_all(["This win wasn't saved.", cant_read])
  expect not player.sees("new best") and file_contents() == "junk"
}

test "if the times can't be written, a win is shown, and said not to be saved" {
  Fs.free_bytes = 0
  var player = player_at(each((80, 24), (50, 18), (40, 12)), "")
  player.drive("c1", Drive.silver.paces)
  expect player.sees_all(["YOU WIN", "goal 47", "Silver in 1:07.0", "A new best!", "r try again"])
  expect player.sees_all(["This win wasn't saved.", cant_write])
  player.press("c")
  expect player.sees_all(["0:55 1:07.0 silver", cant_write, "q quit"])
}

test "once a bad file is moved away, opening the list saves the win" {
  put_in_file("junk")
  var player = after_winning()
  move_file_away()
  player.press("c")
  expect player.sees_line("0:55 1:07.0 silver") and not player.sees_warning()
  expect file_contents() == "\{\"tenths\":[670,null,null,null,null]}\n"
}

test "once a bad file is moved away, q saves the win, from wherever it's pressed" {
  put_in_file("junk")
  var player = after_winning()
  player.press(each("", "c", "u", "c0"))
  move_file_away()
  player.press(each("q", "Q"))
  expect player.session.has_quit() and after_pressing("c").sees_line("0:55 1:07.0 silver")
}

test "a bad file that's left there stays as it is, and q still quits" {
  put_in_file("junk")
  var player = after_winning()
  player.press("c")
  expect player.sees(cant_read) and not player.sees(cant_write)
  player.press("q")
  expect player.session.has_quit() and file_contents() == "junk"
}

test "moving a good file away brings no warning, and no new file" {
  var player = after_winning()
  move_file_away()
  player.press("c")
  expect player.sees_line("0:55 1:07.0 silver") and not player.sees_warning()
  player.press("c")
  expect player.sees_all(["Previous best: none", "A new best!"]) and not player.sees_warning()
  player.press("q")
  expect player.session.has_quit() and file_contents() is none
}

test "a result that was saved late loses its warnings, and still has no previous best to beat" {
  put_in_file("junk")
  var player = after_winning()
  move_file_away()
  player.press("cc")
  expect player.sees("Previous best: unknown") and not player.sees("new best")
  expect not player.sees_warning()
}

test "a win isn't called a new best once a mended file turns out to have a faster one" {
  mended = `{"tenths":[420,513,null,null,null]}`
  put_in_file(`{"tenths":[420,5`)
  var player = after_winning()
  put_in_file(mended)
  player.press("c")
  expect player.sees_all(["0:55 0:42.0 gold", "1:00 0:51.3 gold"]) and not player.sees_warning()
  player.press("c")
  expect player.sees("Previous best: unknown") and not player.sees("new best")
  expect not player.sees_warning()
  player.press("q")
  expect file_contents() == mended
}

test "a saved win's result stays as it was, though the file is spoiled afterward" {
  var player = after_winning()
  saved = file_contents() else panic("it wasn't saved")
  spoiled = "{saved}x"
  put_in_file(spoiled)
  player.press("c")
  expect player.sees(cant_read)
  player.press("c")
  expect player.sees_all(["Previous best: none", "A new best!"]) and not player.sees_warning()
  player.press("q")
  expect file_contents() == spoiled
}

test "a win that's slower than a saved best isn't an unsaved best, though the file has gone" {
  var player = after_winning()
  put_in_file("junk")
  player.drive("r", Drive.bronze.paces)
  result = player.picture()
  expect player.sees("Bronze in 1:26.9")
  expect player.remarks()
    == ["Previous best: 1:07.0", "You didn't beat it.", "This win wasn't saved.", cant_read]

  move_file_away()
  player.press("c")
  expect player.sees_line("0:55 1:07.0 silver") and not player.sees_warning()
  player.press("c")
  expect player.picture() == result
  player.press("q")
  expect player.session.has_quit() and file_contents() is none
}
