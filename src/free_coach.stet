// Coaches the player to start a jam in free play, and then to clear it.
import ./challenge { seconds_text }
import ./game { Game }
import ./judge { crawl_kmh }
import ./situation { Headline, situation }
import ./traffic
import ./units { from_kmh, ticks_per_second }

// The situation, with the jam's clock while there's one to show.
pub fn headline(game: Game) -> Headline {
  now = situation(game)
  if game.judge.verdict is :no_jam { return Headline { text: now.title, mood: now.mood } }
  clock = seconds_text(game.judge.jam_ticks / ticks_per_second)
  Headline { text: "{now.title} {clock}", mood: now.mood }
}

pub fn advice(game: Game) -> Text {
  if game.is_paused { return "Press p to go on." }
  if traffic.must_crawl(game.road) { return "This many cars can only crawl. Remove some with -." }

  // Evenly spaced, these would crawl too. They can flow only while you tailgate, and not for long.
  count = game.road.cars.size
  is_marginal = traffic.even_speed(count) < from_kmh(crawl_kmh)
  if is_marginal and situation(game) is not :smoothing | :cleared {
    return "This many cars can barely beat a crawl. Remove one with -."
  }

  if count == 1 { return "The road is all yours. Add traffic with +." }
  pace = game.pedals.pace_kmh

  // At a higher pace you keep catching up with the ripples, and they may never fade.
  calm_kmh = max(patient_kmh(count), clearing_kmh)
  match situation(game) {
    :flowing => "Tap space to brake, and watch what happens behind you."
    :rippling => "Watch the cars behind you. Will it fade, or grow?"
    :crawling if pace >= clearing_kmh => "Hold your pace while the others catch up."
    :crawling if should_keep_crawling(game) => "Hold this crawl until the last ripple has gone."
    :crawling => "A crawl doesn't count. Ease up to a pace of {clearing_kmh} km/h with ↑."
    :jammed => "Hold a pace of about {patient_kmh(count)} km/h, and let a long gap open."
    :easing if pace > calm_kmh =>
      "The queue has gone, but the ripples need a pace of {calm_kmh} km/h."
    :easing => "The queue has gone. Hold your pace while the ripples fade."
    :smoothing => "That's it. Keep it steady for ten seconds."
    :cleared if can_speed_up(game) => "Well driven! Ease back up with ↑, or brake for another."
    :cleared => "Well driven! Tap space for another."
  }
}

// The lowest pace that beats a crawl.
const clearing_kmh = 26

// In the heaviest traffic, easing up too soon turns what's left of the wave into a new jam.
fn should_keep_crawling(game: Game) -> Bool {
  (slowest, fastest) = judge.speed_range(game.road)
  game.pedals.pace_kmh == patient_kmh(game.road.cars.size) and fastest - slowest > from_kmh(1) / 4
}

// With more cars than this, the jam can come back once you've closed up your gap.
const most_to_speed_up = 24

fn can_speed_up(game: Game) -> Bool {
  count = game.road.cars.size
  count <= most_to_speed_up and from_kmh(game.pedals.pace_kmh) < traffic.even_speed(count)
}

// A pace that settles this many cars. For the heaviest traffic it's a crawl, to be eased up from.
table patient_kmh(count: Int) -> Int {
  1..=24  => 30
  25..=29 => 26
  else    => 16
}
