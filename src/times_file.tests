// Helpers for the tests that look at the file of times, or meddle with it, on a fake disk.
import io
import system { FakeEnv }

pub const home: Path = "/home/ann"
const folder: Path = "/home/ann/.local/state/ringroad"
const file: Path = "/home/ann/.local/state/ringroad/best-times.json"

pub const cant_read = "Your best times can't be read."
pub const cant_write = "Your best times can't be written."

pub fn env_with_home() -> FakeEnv { FakeEnv { vars: Map.of_pairs([("HOME", "/home/ann")]) } }

pub fn put_in_file(contents: Str) {
  io.make_private_folders(folder)
  io.save(file, contents)
}

pub fn file_contents() -> Text? {
  io.read_text(file) catch io.Error { reason: :missing, .. } { none }
}

pub fn move_file_away() { io.rename(file, "{folder}/moved.json") }

pub fn remove_file() { io.remove(file) }
