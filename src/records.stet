// Keeps the best times in a file, which other games may be using too.
import io
import json
import settings
import ./attempt { Win }
import ./best_times { BestTimes, keeps }
import ./challenge { Challenge, WinningTime }

// The times take about forty bytes, so a much larger file is junk.
const max_bytes = 4096

// How long to wait for another game to finish saving. The screen stands still meanwhile.
const patience = 2s

pub table Trouble | words: Str {
  unreadable      | "Your best times can't be read."
  unsaved         | "Your best times can't be written."
}

pub type Records {
  // The best of all that this game has read or won, whether or not it's in the file.
  pub readonly best: BestTimes = BestTimes.new(),
  // What went wrong the last time that the file was used.
  pub readonly trouble: Trouble? = none,
}
  claim every method { keeps(@best, old @best) }

pub fn Records.new() -> Records { Records {} }

// Takes in what other games have saved.
pub fn Records.refresh(edit self) {
  saved = read_file() catch _ {
    @trouble = :unreadable
    return
  }

  @best.merge(saved)
  @trouble = if @best == saved { none } else { Trouble.unsaved }
}

// Saves a win, and returns the best time that there was before it.
pub fn Records.add(edit self, win: Win) -> WinningTime? {
  claim @best.of(win.challenge) is some(time) and time <= win.time

  // The file may be one that can be read and not written.
  @refresh()
  found: BestTimes? = save(@best, win) catch _ { none }
  if found is some(times) { @best.merge(times) }
  @trouble = if found is none { @trouble else Trouble.unsaved } else { none }

  previous = @best.of(win.challenge)
  @best.add(win)
  previous
}

// Returns what the file held. Other games wait their turn, so none of their times is written over.
fn save(known: BestTimes, win: Win) -> BestTimes {
  if not io.exists(folder()) { io.make_private_folders(folder()) }
  var found = BestTimes.new()
  io.update(file(), max_bytes, patience, contents => {
    found = decode(contents)
    concat([json.encode(updated(found, known, win)), "\n"])
  })

  found
}

// What the file should hold after a win.
fn updated(saved: BestTimes, known: BestTimes, win: Win) -> BestTimes {
  claim keeps(result, saved) and keeps(result, known)
  claim result.of(win.challenge) is some(time) and time <= win.time

  // No time is made up.
  claim every challenge in Challenge.all {
    result.of(challenge) == saved.of(challenge)
      or result.of(challenge) == known.of(challenge)
      or (challenge == win.challenge and result.of(challenge) == win.time)
  }

  var times = saved
  times.merge(known)
  times.add(win)
  times
}

fn read_file() -> BestTimes {
  decode(io.read(file(), max_bytes) catch io.Error { reason: :missing, .. } { none })
}

fn decode(contents: [u8]?) -> BestTimes {
  if contents is some(saved) { json.decode_saved<BestTimes>(saved) } else { BestTimes.new() }
}

fn file() -> Path { "{folder()}/best-times.json" }

fn folder() -> Path {
  // By the XDG rules, a relative path is ignored.
  state = settings.path("XDG_STATE_HOME/ringroad")
  if state is some(path) and path.display().starts_with("/") { return path }
  settings.path("HOME/.local/state/ringroad") else fail settings.invalid("HOME", "it isn't set")
}
