// Coaches the player to win a challenge. Its way is a safe one, and isn't the way to gold.
import ./attempt { Attempt }
import ./challenge { tenths_text }
import ./game { Game }
import ./judge
import ./pedals
import ./situation { Headline, situation }
import ./units { from_kmh }

// The situation, or how the challenge ended, with the challenge's clock.
pub fn headline(game: Game, attempt: Attempt) -> Headline {
  clock = tenths_text(attempt.tenths())
  if attempt.win() is not none { return Headline { text: "YOU WIN {clock}", mood: :good } }
  if attempt.has_ended() { return Headline { text: "TIME IS UP {clock}", mood: :bad } }
  now = situation(game)
  Headline { text: "{now.title} {clock}", mood: now.mood }
}

pub fn advice(game: Game, attempt: Attempt) -> Text {
  if attempt.has_ended() { return "Press r to try again, or c for another challenge." }
  if attempt.is_too_late() { return "Too late to win. Press u or r." }
  cue = next_cue(game, attempt)
  words = order(game.pedals.pace_kmh, cue.kmh)

  // A pause is the time to set your pace.
  if game.is_paused { "Press p to go on. {words}." } else { "{words}{cue.reason}." }
}

// This settles every challenge's wave, and is far enough above a queue's speed to end the queue.
const settling_kmh = 20

// With a wider spread of speeds than this, going faster can turn the last ripple into a new jam.
const settled_spread_kmh = 4

type Cue { kmh: Int, reason: Str }

// Settle the traffic, and then lead it up to the goal. Speeding up makes the traffic uneven, so
// once you've begun, only a new queue sends you back.
fn next_cue(game: Game, attempt: Attempt) -> Cue {
  pace = game.pedals.pace_kmh
  winning_kmh = attempt.challenge.goal_kmh.round_up(pedals.step_kmh)
  (slowest, fastest) = judge.speed_range(game.road)

  if attempt.held_ticks > 0 and pace >= winning_kmh {
    Cue { kmh: pace, reason: " for ten seconds. That's the goal" }
  } else if judge.has_queue(game.road) {
    Cue { kmh: settling_kmh, reason: ", and let a long gap open" }
  } else if pace <= settling_kmh and fastest - slowest >= from_kmh(settled_spread_kmh) {
    Cue { kmh: settling_kmh, reason: " while the ripples fade" }
  } else if pace < winning_kmh {
    Cue { kmh: winning_kmh, reason: ", and go faster for the goal" }
  } else {
    Cue { kmh: winning_kmh, reason: " while the traffic evens out" }
  }
}

// The number comes early, so that it shows on a narrow screen.
fn order(pace: Int, kmh: Int) -> Text {
  if pace < kmh {
    "Raise pace to {kmh} with ↑"
  } else if pace > kmh {
    "Lower pace to {kmh} with ↓"
  } else {
    "Hold pace {kmh}"
  }
}
