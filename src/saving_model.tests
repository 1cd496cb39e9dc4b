// Compares the file of times, and what the screen says about it, with a slow model. The model
// repeats the rules of records.stet on purpose, and mustn't share its code.
import random
import system { FakeDisk, FakeLog }
import ./app { put_game }
import ./challenge { Challenge, seconds_text, tenths_text }
import ./game { Game }
import ./player { Player, player_at }
import ./times_file {
  cant_read, cant_write, env_with_home, file_contents, put_in_file, remove_file,
}
import ./units { tick_time }
import ./wins { Drive }

with Env = env_with_home(), Fs, Disk, FileInfo, FileControl = FakeDisk.new(), Log = FakeLog.new()

// Whatever can happen around the file of times. Only the first three are done in the game.
type Happening =
  | win(Drive)
  | open_list
  | quit_and_reopen
  | spoil_file
  | move_file
  | replace_file(Drive)
  | fill_disk
  | free_disk

type Happenings = List<Happening> where it.size <= 16

// Only the last tick goes through the view.
fn Player.win_from(edit self, one_tick_short: Game) {
  put_game(edit @app, one_tick_short)
  @press("")
  @wait(tick_time)
}

// The rules for saving, written plainly. Times are kept as the drives that set them.
type Saving {
  // This is none while the file holds junk.
  file: List<Drive>? = some([]),
  is_disk_full: Bool = false,
  known: List<Drive> = [],
  // The wins that were a best, and have never been found in the file.
  unsaved: List<Drive> = [],
  // The win whose result is up, and what that says.
  shown: Drive? = none,
  comparison: List<Text> = [],
  warnings: List<Text> = [],
}

fn best_of(drives: [Drive], challenge: Challenge) -> Int? {
  drives.filter(drive => drive.challenge == challenge).map(drive => drive.tenths).min()
}

fn has_as_fast(drives: [Drive], drive: Drive) -> Bool {
  best_of(drives, drive.challenge) is some(best) and best <= drive.tenths
}

// What the file holds for these times. With none, there's no file.
fn text_of(file: List<Drive>?) -> Text? {
  some(drives) = file else return "junk"
  if drives.is_empty() { return none }
  times = Challenge.all.map(challenge => best_of(drives, challenge).map(it => "{it}") else "null")
  "\{\"tenths\":[{times.join(",")}]}\n"
}

fn Saving.read(edit self) {
  some(saved) = copy @file else return
  for drive in saved { @known.push_unique(drive) }
  @unsaved.retain(drive => not has_as_fast(saved, drive))
  if @shown is some(drive) and has_as_fast(saved, drive) { @warnings.clear() }
}

fn Saving.write(edit self) {
  if @file is not none and not @is_disk_full { @file = @known }
  @read()
}

fn Saving.win(edit self, drive: Drive) {
  @read()
  @comparison = match best_of(@known, drive.challenge) {
    none if @file is none => ["Previous best: unknown"]
    none => ["Previous best: none", "A new best!"]
    some(best) => ["Previous best: {tenths_text(best)}", verdict_for((drive.tenths - best).sign())]
  }

  @known.push(drive)
  if best_of(@known, drive.challenge) == drive.tenths { @unsaved.push(drive) }
  (@shown, @warnings) = (drive, ["This win wasn't saved."])
  @write()
  if not @warnings.is_empty() { @warnings.extend(@troubles()) }
}

table verdict_for(sign: Int) -> Text {
  -1   => "A new best!"
  0    => "A tie doesn't beat it."
  else => "You didn't beat it."
}

fn Saving.troubles(self) -> List<Text> {
  if @file is none { [cant_read] } else if @unsaved.is_empty() { [] } else { [cant_write] }
}

fn Saving.try_again(edit self) {
  @read()
  if not @unsaved.is_empty() { @write() }
}

// Somebody else changes the file, even on a full disk.
fn Saving.set_file(edit self, take file: List<Drive>?) {
  room = replace(edit Fs.free_bytes, 1_000_000)
  if text_of(file) is some(text) { put_in_file(text) } else { remove_file() }
  Fs.free_bytes = room
  @file = file
}

fn Saving.set_disk_full(edit self, is_full: Bool) {
  Fs.free_bytes = if is_full { 0 } else { 1_000_000 }
  @is_disk_full = is_full
}

fn Saving.expect_list(self, edit player: Player) {
  for challenge in [Challenge.one, Challenge.two] {
    gold = seconds_text(challenge.gold_seconds)
    best = best_of(@known, challenge).map(tenths => tenths_text(tenths)) else "-"
    expect player.sees_line("{gold} {best}")
  }

  expect player.remarks() == @troubles()
}

fn expect_as_model(happenings: [Happening]) {
  games = Drive.all.map(drive => drive.one_tick_short())
  var player = player_at((40, 12), "p"), model = Saving {}
  for happening in happenings + [Happening.open_list] {
    match happening {
      :win(drive) => {
        player.win_from(games[Int(drive)])
        model.win(drive)
      }
      :open_list => {
        player.press("c")
        model.try_again()
        model.expect_list(edit player)
        player.press("c")
      }
      :quit_and_reopen => {
        player.press("q")
        expect player.session.has_quit()
        model.try_again()
        player = player_at((40, 12), "p")
        model = Saving { file: model.file, is_disk_full: model.is_disk_full }
      }
      :spoil_file => model.set_file(none)
      :move_file => model.set_file(some([]))
      :replace_file(drive) => model.set_file(some([drive]))
      :fill_disk => model.set_disk_full(true)
      :free_disk => model.set_disk_full(false)
    }

    expect file_contents() == text_of(model.file)
    expect player.remarks() == model.comparison + model.warnings
  }
}

test "whatever happens to the file, a best is saved once it can be, and the screen is truthful" (
  happenings: Happenings,
) {
  expect_as_model(happenings)
}

// Drawn runs shrink to a small example, but they're few and short.
test "the file and the screen match the model through a thousand happenings" {
  var choices: List<Happening> = [
    :quit_and_reopen,
    :spoil_file,
    :move_file,
    :fill_disk,
    :free_disk,
    :free_disk,
  ]
  for drive in Drive.all {
    choices.extend([:win(drive), :open_list, :replace_file(drive)])
  }

  var rng = random.new(1)
  expect_as_model(List.filled_by(1000, _ => choices[rng.below(choices.size)]))
}
