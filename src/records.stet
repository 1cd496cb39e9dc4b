// Keeps the best times in a file, which other games may be using too.
import io
import json
import settings
import ./attempt { Win }
import ./best_times { BestTimes, keeps }
import ./challenge { Challenge, WinningTime }

// The times take about forty bytes, so a much larger file is junk.
const max_bytes = 4096

// How long to wait for another game to finish saving. The screen stands still meanwhile.
const patience = 2s

pub table Trouble | words: Str {
  unreadable      | "Your best times can't be read."
  unsaved         | "Your best times can't be written."
}

// What a win's result says.
pub data Report {
  win: Win,
  // The best time that it was up against, and what was wrong with the file then.
  previous: WinningTime?,
  trouble: Trouble?,
  // Whether this time, or a faster one, has been in the file at the win or since.
  is_saved: Bool,
}

pub type Records {
  // The best of all that this game has read or won, whether or not it's in the file.
  pub readonly best: BestTimes = BestTimes.new(),
  // The challenges whose best was won in this game, and hasn't reached the file yet. A best that
  // was saved doesn't come back here just because its file goes.
  unsaved: List<Challenge> = [],
  // What went wrong the last time that the file was used.
  pub readonly trouble: Trouble? = none,
  // This is about the latest win.
  pub readonly report: Report? = none,
}
  claim every method { keeps(@best, old @best) }
  claim if @trouble == :unsaved { not @unsaved.is_empty() }

  // Until the next win, a report can change in only one way, which is to say that it's saved.
  claim every method except [add] {
    @report == old @report
      or (old @report is some(first) and @report == Report { ..first, is_saved: true })
  }

pub fn Records.new() -> Records { Records {} }

// Takes in what other games have saved, and tries again to save any best that isn't.
pub fn Records.refresh(edit self) {
  claim if (old @unsaved).is_empty() { save never called }
  claim never uses files except [files.read, save]

  found = @read()
  is_written = not @unsaved.is_empty() and @write() is not none
  if edit @report is some(report) and (is_written or found.covers(report.win)) {
    report.is_saved = true
  }
}

// Call this before quitting. With nothing to save, it doesn't touch the file.
pub fn Records.finish(edit self) {
  if not @unsaved.is_empty() { @refresh() }
}

// Saves a win, and reports on it.
pub fn Records.add(edit self, win: Win) {
  claim @best.of(win.challenge) is some(time) and time <= win.time
  claim @report is some(report) and report.win == win
  claim before save(known) { known.of(win.challenge) is some(time) and time <= win.time }

  var earlier = copy @best
  @best.add(win)
  if @best.of(win.challenge) == win.time { @unsaved.push_unique(win.challenge) }

  // The file may be one that can be read and not written.
  found = @read()
  replaced = @write()
  earlier.merge(found)
  if replaced is some(times) { earlier.merge(times) }

  is_saved = replaced is not none or found.covers(win)
  @report = Report { win, previous: earlier.of(win.challenge), trouble: @trouble, is_saved }
}

// Returns the times that it found.
fn Records.read(edit self) -> BestTimes {
  found = read_file() catch _ {
    @trouble = :unreadable
    return BestTimes.new()
  }

  @best.merge(found)
  @unsaved.retain(challenge => found.of(challenge) != @best.of(challenge))
  @trouble = none
  found
}

// Returns the times that it replaced, which may be newer than those last read, or none if it
// failed.
fn Records.write(edit self) -> BestTimes? {
  found = save(@best) catch _ {
    if @trouble is none and not @unsaved.is_empty() { @trouble = :unsaved }
    return none
  }

  @best.merge(found)
  (@unsaved, @trouble) = ([], none)
  found
}

// Returns what the file held. Other games wait their turn, so none of their times is written over.
fn save(known: BestTimes) -> BestTimes {
  if not io.exists(folder()) { io.make_private_folders(folder()) }
  var found = BestTimes.new()
  io.update(file(), max_bytes, patience, contents => {
    found = decode(contents)
    concat([json.encode(updated(found, known)), "\n"])
  })

  found
}

// What the file should hold after a save.
fn updated(saved: BestTimes, known: BestTimes) -> BestTimes {
  claim keeps(result, saved) and keeps(result, known)

  // No time is made up.
  claim every challenge in Challenge.all {
    result.of(challenge) == saved.of(challenge) or result.of(challenge) == known.of(challenge)
  }

  var times = saved
  times.merge(known)
  times
}

fn read_file() -> BestTimes {
  decode(io.read(file(), max_bytes) catch io.Error { reason: :missing, .. } { none })
}

fn decode(contents: [u8]?) -> BestTimes {
  if contents is some(saved) { json.decode_saved<BestTimes>(saved) } else { BestTimes.new() }
}

fn file() -> Path { "{folder()}/best-times.json" }

fn folder() -> Path {
  // By the XDG rules, a relative path is ignored.
  state = settings.path("XDG_STATE_HOME/ringroad")
  if state is some(path) and path.display().starts_with("/") { return path }
  settings.path("HOME/.local/state/ringroad") else fail settings.invalid("HOME", "it isn't set")
}
