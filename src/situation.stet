// Puts the state of the traffic into words, for both coaches.
import ./game { Game }
import ./judge { Flow, Verdict }

pub type Mood = good | wary | bad

// The start of the top line, whose mood gives it its color.
pub data Headline { text: Text, mood: Mood }

pub table Situation | title: Str    | mood: Mood {
  flowing           | "FLOWING"     | :good
  rippling          | "UNEVEN"      | :wary
  crawling          | "CRAWLING"    | :wary
  jammed            | "JAM"         | :bad
  easing            | "JAM EASING"  | :wary
  smoothing         | "SMOOTHING"   | :wary
  cleared           | "JAM CLEARED" | :good
}

pub fn situation(game: Game) -> Situation {
  claim (result is :cleared) == (game.judge.verdict is :cleared)

  // The words that the player reads never promise more than the traffic shows.
  claim (result.title == "JAM CLEARED") == (game.judge.verdict is :cleared)
  claim (result.mood is :good)
    == (game.judge.verdict is not :jammed and judge.moves_smoothly(game.road.cars))

  classify(game.judge.verdict, judge.flow(game.road), judge.has_queue(game.road))
}

// Easing up from a crawl makes ripples, and those mustn't be answered with "slow down again".
table classify(verdict: Verdict, flow: Flow, has_queue: Bool) -> Situation {
  :cleared | _         | _     => :cleared
  _        | :crawling | _     => :crawling
  :jammed  | :smooth   | _     => :smoothing
  :jammed  | :uneven   | true  => :jammed
  :jammed  | :uneven   | false => :easing
  :no_jam  | :smooth   | _     => :flowing
  :no_jam  | :uneven   | _     => :rippling
}
