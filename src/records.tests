import system { FakeDisk, FakeLog }
import tasks
import ./times_file { env_with_home, file_contents, home, put_in_file, remove_file }
import ./wins { gold_win, listed, opened, second_win, silver_win }

with Env = env_with_home(), Fs, Disk, FileInfo, FileControl = FakeDisk.new(), Log = FakeLog.new()

// Adds the win, and returns the best time that it was up against.
fn Records.previous_at(edit self, win: Win) -> PreviousBest {
  @save_win(win)
  (@report else panic("it wasn't reported")).previous
}

test "a win is there for the next game, and only a faster one replaces it" {
  var records = opened()
  expect Fs.files.size == 0 and not io.exists(home)
  expect records.previous_at(silver_win) == :no_time and listed(opened()) == [670, 0, 0, 0, 0]
  expect records.previous_at(silver_win) == :time(670)
    and records.previous_at(gold_win) == :time(670)
    and records.previous_at(silver_win) == :time(420)
  expect records.trouble is none and opened().trouble is none
  expect file_contents() == "\{\"tenths\":[420,null,null,null,null]}\n"
}

test "XDG_STATE_HOME comes before HOME, unless it's empty or relative" {
  (state, used) =
    each(("/state", "/state"), ("", "/home/ann/.local/state"), ("a", "/home/ann/.local/state"))
  Env.vars["XDG_STATE_HOME"] = state
  var records = opened()
  records.save_win(gold_win)
  expect Fs.files.keys() == ["{used}/ringroad/best-times.json"]
}

test "a game that was opened earlier doesn't write over another's time" {
  var one = opened(), other = opened()
  one.save_win(gold_win)
  expect other.previous_at(silver_win) == :time(420) and other.previous_at(second_win) == :no_time
  expect listed(opened()) == [420, 513, 0, 0, 0]
}

test "games that save at the same moment keep every best time" {
  troubles = tasks.map([silver_win, second_win, gold_win, silver_win], win => {
    var records = Records.new()
    records.save_win(win)
    records.trouble
  })

  expect troubles.all(trouble => trouble is none) and listed(opened()) == [420, 513, 0, 0, 0]
}

test "a save that's cut off at any point loses no earlier time" {
  var records = opened()
  records.save_win(silver_win)
  records.save_win(second_win)
  Disk.power_loss_after = each(0..12)
  records.save_win(gold_win)
  Disk.restart(each(0..10))

  var next = opened()
  first = if records.trouble is none { [420, 420] } else { [420, 670] }
  expect next.trouble is none and first.any(time => listed(next) == [time, 513, 0, 0, 0])
  next.save_win(gold_win)
  expect next.trouble is none and listed(opened()) == [420, 513, 0, 0, 0]
}

test "what can't be read is left untouched, and the win still counts in this game" {
  junk = each(
    "",
    "junk",
    "\{}",
    "null",
    `{"tenths":[420,null,null,null,null]`,
    `{"tenths":[420,null,null,null]}`,
    `{"tenths":[420,null,null,null,null,null]}`,
    `{"tenths":[99,null,null,null,null]}`,
    `{"tenths":[1801,null,null,null,null]}`,
    `{"tenths":[420.5,null,null,null,null]}`,
    `{"tenths":[420,null,null,null,null],"more":1}`,
    " ".repeat(5000),
  )

  put_in_file(junk)
  var records = opened()
  expect records.trouble == :cant_read and records.previous_at(silver_win) == :unknown
  expect records.trouble == :cant_read and listed(records) == [670, 0, 0, 0, 0]
  expect file_contents() == junk and Fs.files.size == 1
}

test "a win that can't be written is compared with the file, and saved with the next that can be" {
  var first = opened(), records = opened()
  first.save_win(silver_win)
  room = replace(edit Fs.free_bytes, 0)
  expect records.previous_at(gold_win) == :time(670) and records.trouble == :cant_write
  records.sync_with_file()
  expect records.trouble == :cant_write and listed(opened()) == [670, 0, 0, 0, 0]

  Fs.free_bytes = room
  expect records.previous_at(second_win) == :no_time and records.trouble is none
  expect listed(opened()) == [420, 513, 0, 0, 0]
}

test "trying again keeps the times that other games are saving at the same moment" {
  put_in_file("junk")
  var records = opened()
  records.save_win(silver_win)
  remove_file()
  _ = tasks.map_index(3, index => {
    var game = if index == 0 { copy records } else { Records.new() }
    if index == 0 { game.save_before_quitting() } else { game.save_win(second_win) }
    expect game.trouble is none
  })

  expect listed(opened()) == [670, 513, 0, 0, 0]
}

test "with no unsaved best, opening the list and quitting don't try to write" {
  var records = opened()
  records.save_win(gold_win)
  put_in_file("junk")
  records.save_win(silver_win)
  if each(false, true) {
    remove_file()
  } else {
    put_in_file(`{"tenths":[900,null,null,null,null]}`)
  }

  changes = Fs.changes_tried
  records.sync_with_file()
  records.save_before_quitting()
  expect Fs.changes_tried == changes and records.trouble is none
}

test "with no home, nothing is written anywhere" {
  Env.vars.clear()
  var records = opened()
  expect records.previous_at(gold_win) == :unknown
    and records.trouble == :cant_read
    and Fs.files.size == 0
}
