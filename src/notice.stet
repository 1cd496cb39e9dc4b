// The notice that says why a key was refused, and when it goes.
import extra/term_ui as ui

const time_shown = 3s

pub table Refusal | words: Str {
  fixed_traffic   | "The traffic is fixed in a challenge, so + and - do nothing."
  nothing_left    | "There's nothing to take back."
}

// What can end a notice before its time.
pub type Event = ticked | went_back | opened_list | began_game

table ends(event: Event, refusal: Refusal) -> Bool {
  :ticked                                   | :fixed_traffic => false
  :ticked                                   | :nothing_left  => true
  :went_back or :opened_list or :began_game | _              => true
}

pub type Notice {
  // This is none while there's no notice to show.
  pub readonly refusal: Refusal? = none,
  keys_refused: Size = 0,
}

pub fn Notice.new() -> Notice { Notice {} }

pub fn Notice.post(edit self, refusal: Refusal) {
  (@refusal, @keys_refused) = (refusal, @keys_refused + 1)
}

pub fn Notice.react_to(edit self, event: Event) {
  if @refusal is some(refusal) and ends(event, refusal) { @refusal = none }
}

// Each refusal has a timer of its own, so the notice stays for its full time after the last.
pub fn Notice.run_timer(edit self) {
  if @refusal is not none and ui.after("notice {@keys_refused}", time_shown) { @refusal = none }
}
