// Keeps the best times in a file, which other games may be using too.
import io
import json
import settings
import ./attempt { Win }
import ./best_times { BestTimes, faster, keeps }
import ./challenge { Challenge, WinningTime }

// The times take about forty bytes, so a much larger file is junk.
const max_bytes = 4096

// How long to wait for another game to finish saving. The screen stands still meanwhile.
const patience = 2s

pub table Trouble | words: Str {
  cant_read       | "Your best times can't be read."
  cant_write      | "Your best times can't be written."
}

// What a win's result says.
pub data Report { win: Win, previous: PreviousBest, warning: Warning? }

// The best time that a win was up against. It's unknown if the game has none of its own, and
// couldn't read the file.
pub type PreviousBest = time(WinningTime) | no_time | unknown

// Says that the file has had neither a win's time nor a faster one, at the win or since. `trouble`
// is what was wrong at the win.
pub data Warning { trouble: Trouble? }

pub type Records {
  // The best of all that this game has read or won, whether or not it's in the file.
  pub readonly best: BestTimes = BestTimes.new(),
  // This game's wins that were a best, and haven't reached the file yet. A best that was saved
  // doesn't come back here just because its file goes.
  unsaved_bests: List<Win> = [],
  // What went wrong at the last visit to the file.
  pub readonly trouble: Trouble? = none,
  // This is about the latest win.
  pub readonly report: Report? = none,
}
  claim every method { keeps(@best, old @best) }
  claim if @trouble == :cant_write { not @unsaved_bests.is_empty() }

  // Until the next win, a report can change in only one way, which is to lose its warning.
  claim every method except [save_win] {
    @report == old @report
      or (old @report is some(first) and @report == Report { ..first, warning: none })
  }

pub fn Records.new() -> Records { Records {} }

// Reads what other games have saved, and writes the file if it still lacks an unsaved best.
pub fn Records.sync_with_file(edit self) {
  claim if (old @unsaved_bests).is_empty() { save never called }
  claim never uses files except [files.read, save]

  var visit = read_file()
  if @unsaved_bests.any(win => not visit.covers(win)) { visit = visit.then_save(@best) }
  @learn_from(visit)
  if edit @report is some(report) and visit.covers(report.win) { report.warning = none }
}

// With nothing to save, this doesn't touch the file.
pub fn Records.save_before_quitting(edit self) {
  if not @unsaved_bests.is_empty() { @sync_with_file() }
}

// Tries to save a win, and reports on it.
pub fn Records.save_win(edit self, win: Win) {
  claim @best.of(win.challenge) is some(time) and time <= win.time
  claim @report is some(report) and report.win == win
  claim before save(known) { known.of(win.challenge) is some(time) and time <= win.time }

  own_best = @best.of(win.challenge)
  @best.add(win)
  if @best.of(win.challenge) == win.time { @unsaved_bests.push_unique(win) }

  // The file may be one that can be read and not written.
  visit = read_file().then_save(@best)
  @learn_from(visit)
  @report = Report {
    win,
    previous: previous_best(win.challenge, own_best, visit),
    warning: if visit.covers(win) { none } else { Warning { trouble: @trouble } },
  }
}

// Brings the bests and the trouble up to date after a visit to the file.
fn Records.learn_from(edit self, visit: Visit) uses nothing {
  @best.merge(visit.found())
  @unsaved_bests.retain(win => not visit.covers(win))

  // An unsaved best is always tried, so one is left only if the write failed.
  @trouble = if visit is :unreadable {
    :cant_read
  } else if not @unsaved_bests.is_empty() {
    :cant_write
  } else {
    none
  }
}

fn previous_best(challenge: Challenge, own_best: WinningTime?, visit: Visit) -> PreviousBest {
  match faster(own_best, visit.found().of(challenge)) {
    some(time) => :time(time)
    none => if visit is :unreadable { :unknown } else { :no_time }
  }
}

// What came of a visit to the file, with the times that were found there. A missing file reads as
// one that has no times.
type Visit = unreadable | only_read(BestTimes) | written(BestTimes)

fn Visit.found(self) -> BestTimes {
  match self {
    :unreadable => BestTimes.new()
    :only_read(times) | :written(times) => times
  }
}

// Whether the file was left with this win's time, or a faster one. A save writes every best that
// the game knows, so it covers all of the game's wins.
fn Visit.covers(self, win: Win) -> Bool { self is :written(_) or @found().covers(win) }

fn read_file() -> Visit {
  times = decode(read_if_there()) catch _ { return :unreadable }
  :only_read(times)
}

// Goes on to save these times with the ones that were found. If that fails, the visit is as it was.
fn Visit.then_save(self, known: BestTimes) -> Visit {
  replaced = save(merged(@found(), known)) catch _ { return self }

  // Another game may have saved since the file was read.
  :written(merged(@found(), replaced))
}

// Returns what the file held. Other games wait their turn, so none of their times is written over.
fn save(known: BestTimes) -> BestTimes {
  if not io.exists(folder()) { io.make_private_folders(folder()) }
  var found = BestTimes.new()
  io.update(file(), max_bytes, patience, contents => {
    found = decode(contents)
    concat([json.encode(merged(found, known)), "\n"])
  })

  found
}

// The faster time for each challenge, which is what the file should hold after a save.
fn merged(saved: BestTimes, known: BestTimes) -> BestTimes {
  claim keeps(result, saved) and keeps(result, known)

  // No time is made up.
  claim every challenge in Challenge.all {
    result.of(challenge) == saved.of(challenge) or result.of(challenge) == known.of(challenge)
  }

  var times = saved
  times.merge(known)
  times
}

fn read_if_there() -> List<u8>? {
  io.read(file(), max_bytes) catch io.Error { reason: :missing, .. } { none }
}

fn decode(contents: [u8]?) -> BestTimes {
  if contents is some(saved) { json.decode_saved<BestTimes>(saved) } else { BestTimes.new() }
}

fn file() -> Path { "{folder()}/best-times.json" }

fn folder() -> Path {
  // By the XDG rules, a relative path is ignored.
  state = settings.path("XDG_STATE_HOME/ringroad")
  if state is some(path) and path.display().starts_with("/") { return path }
  settings.path("HOME/.local/state/ringroad") else fail settings.invalid("HOME", "it isn't set")
}
