// Puts the state of the traffic into words, and says what to try next.
import ./attempt { Attempt }
import ./challenge { seconds_text, tenths_text }
import ./game { Game }
import ./judge { Flow, Verdict, crawl_kmh }
import ./pedals
import ./traffic
import ./units { from_kmh, ticks_per_second }

pub type Mood = good | wary | bad

pub table Situation | title: Str    | mood: Mood {
  flowing           | "FLOWING"     | :good
  rippling          | "UNEVEN"      | :wary
  crawling          | "CRAWLING"    | :wary
  jammed            | "JAM"         | :bad
  easing            | "JAM EASING"  | :wary
  smoothing         | "SMOOTHING"   | :wary
  cleared           | "JAM CLEARED" | :good
}

pub fn situation(game: Game) -> Situation {
  claim (result is :cleared) == (game.judge.verdict is :cleared)

  // The words that the player reads never promise more than the traffic shows.
  claim (result.title == "JAM CLEARED") == (game.judge.verdict is :cleared)
  claim (result.mood is :good)
    == (game.judge.verdict is not :jammed and judge.moves_smoothly(game.road.cars))

  classify(game.judge.verdict, judge.flow(game.road), judge.has_queue(game.road))
}

// Easing up from a crawl makes ripples, and those mustn't be answered with "slow down again".
table classify(verdict: Verdict, flow: Flow, has_queue: Bool) -> Situation {
  :cleared | _         | _     => :cleared
  _        | :crawling | _     => :crawling
  :jammed  | :smooth   | _     => :smoothing
  :jammed  | :uneven   | true  => :jammed
  :jammed  | :uneven   | false => :easing
  :no_jam  | :smooth   | _     => :flowing
  :no_jam  | :uneven   | _     => :rippling
}

pub fn mood(game: Game) -> Mood {
  if not game.has_ended() { return situation(game).mood }
  if game.attempt?.win() is none { :bad } else { :good }
}

// The title, with the challenge's clock, or else the jam's while there's one to show.
pub fn headline(game: Game) -> Text {
  title = situation(game).title
  if game.attempt is some(attempt) {
    ending = if attempt.win() is none { "TIME IS UP" } else { "YOU WIN" }
    "{if attempt.has_ended() { ending } else { title }} {tenths_text(attempt.tenths())}"
  } else if game.judge.verdict is :no_jam {
    title
  } else {
    "{title} {seconds_text(game.judge.jam_ticks / ticks_per_second)}"
  }
}

const too_late_words = "Too late to win. Press u or r."

pub fn advice(game: Game) -> Text {
  if game.has_ended() { return "Press r to try again, or c for another challenge." }
  if game.attempt is some(attempt) {
    if attempt.is_too_late() { return too_late_words }
    cue = next_cue(game, attempt)
    return "{order(game.pedals.pace_kmh, cue.kmh)}{cue.reason}."
  }

  if traffic.must_crawl(game.road) { return "This many cars can only crawl. Remove some with -." }

  // Evenly spaced, these would crawl too. They can flow only while you tailgate, and not for long.
  count = game.road.cars.size
  is_marginal = traffic.even_speed(count) < from_kmh(crawl_kmh)
  if is_marginal and situation(game) is not :smoothing | :cleared {
    return "This many cars can barely beat a crawl. Remove one with -."
  }

  if count == 1 { return "The road is all yours. Add traffic with +." }
  pace = game.pedals.pace_kmh

  // At a higher pace you keep catching up with the ripples, and they may never fade.
  calm_kmh = max(patient_kmh(count), clearing_kmh)
  match situation(game) {
    :flowing => "Tap space to brake, and watch what happens behind you."
    :rippling => "Watch the cars behind you. Will it fade, or grow?"
    :crawling if pace >= clearing_kmh => "Hold your pace while the others catch up."
    :crawling if is_settling(game) => "Hold this crawl until the last ripple has gone."
    :crawling => "A crawl doesn't count. Ease up to a pace of {clearing_kmh} km/h with ↑."
    :jammed => "Hold a pace of about {patient_kmh(count)} km/h, and let a long gap open."
    :easing if pace > calm_kmh =>
      "The queue has gone, but the ripples need a pace of {calm_kmh} km/h."
    :easing => "The queue has gone. Hold your pace while the ripples fade."
    :smoothing => "That's it. Keep it steady for ten seconds."
    :cleared if can_speed_up(game) => "Well driven! Ease back up with ↑, or brake for another."
    :cleared => "Well driven! Tap space for another."
  }
}

// The lowest pace that beats a crawl.
const clearing_kmh = 26

// In the heaviest traffic, easing up too soon turns what's left of the wave into a new jam.
fn is_settling(game: Game) -> Bool {
  (slowest, fastest) = judge.speed_range(game.road)
  game.pedals.pace_kmh == patient_kmh(game.road.cars.size) and fastest - slowest > from_kmh(1) / 4
}

// With more cars than this, the jam can come back once you've closed up your gap.
const most_to_speed_up = 24

fn can_speed_up(game: Game) -> Bool {
  count = game.road.cars.size
  count <= most_to_speed_up and from_kmh(game.pedals.pace_kmh) < traffic.even_speed(count)
}

// A pace that settles this many cars. For the heaviest traffic it's a crawl, to be eased up from.
table patient_kmh(count: Int) -> Int {
  1..=24  => 30
  25..=29 => 26
  else    => 16
}

// In a challenge, a pause is the time to set your pace.
pub fn pause_note(game: Game) -> Text {
  note = "PAUSED. Press p to go on."
  some(attempt) = game.attempt else return note
  if attempt.is_too_late() { return "PAUSED. {too_late_words}" }
  "{note} {order(game.pedals.pace_kmh, next_cue(game, attempt).kmh)}."
}

// This settles every challenge's wave, and is far enough above a queue's speed to end the queue.
const settling_kmh = 20

// With a wider spread of speeds than this, going faster can turn the last ripple into a new jam.
const settled_spread_kmh = 4

type Cue { kmh: Int, reason: Str }

// Settle the traffic, and then lead it up to the goal. Speeding up makes the traffic uneven, so
// once you've begun, only a new queue sends you back.
fn next_cue(game: Game, attempt: Attempt) -> Cue {
  pace = game.pedals.pace_kmh
  winning_kmh = attempt.challenge.goal_kmh.round_up(pedals.step_kmh)
  (slowest, fastest) = judge.speed_range(game.road)

  if attempt.held_ticks > 0 and pace >= winning_kmh {
    Cue { kmh: pace, reason: " for ten seconds. That's the goal" }
  } else if judge.has_queue(game.road) {
    Cue { kmh: settling_kmh, reason: ", and let a long gap open" }
  } else if pace <= settling_kmh and fastest - slowest >= from_kmh(settled_spread_kmh) {
    Cue { kmh: settling_kmh, reason: " while the ripples fade" }
  } else if pace < winning_kmh {
    Cue { kmh: winning_kmh, reason: ", and go faster for the goal" }
  } else {
    Cue { kmh: winning_kmh, reason: " while the traffic evens out" }
  }
}

// The number comes early, so that it shows on a narrow screen.
fn order(pace: Int, kmh: Int) -> Text {
  if pace < kmh {
    "Raise pace to {kmh} with ↑"
  } else if pace > kmh {
    "Lower pace to {kmh} with ↓"
  } else {
    "Hold pace {kmh}"
  }
}
