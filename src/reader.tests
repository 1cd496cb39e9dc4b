// An obedient player for the coaches' tests, who knows only what the top line says.
import ./coach { advice }
import ./game { Game }
import ./games { set_pace }
import ./pedals
import ./units { ticks_per_second }

// They look at the top line every so many ticks, and then have time for so many presses.
pub data Reader { look_ticks: LookTicks, presses: Presses = 1 }
pub type LookTicks = Int where 1 <= it <= 100
pub type Presses = Int where 1 <= it <= 10

pub fn Reader.clears(self, edit game: Game) -> Bool {
  @play_until(edit game, 8m, [0], now => now.judge.verdict is not :jammed)
}

pub fn Reader.jams_again(self, edit game: Game) -> Bool {
  @play_until(edit game, 4m, [0], now => now.judge.verdict is :jammed)
}

pub fn Reader.wins(self, take game: Game, first_waits: [Int] = [0]) -> Bool {
  expect @play_until(edit game, 3m, first_waits, now => now.has_ended())
  game.attempt?.win() is not none
}

// The advice at one time on a challenge's clock.
pub data Line { tenths: Int, advice: Text }

// Plays a challenge to its end, and returns what the top line said at each tick before that.
pub fn Reader.transcript(self, edit game: Game, first_waits: [Int] = [0]) -> List<Line> {
  var told: List<Line> = [line_of(game)]
  expect @play_until(edit game, 3m, first_waits, now => {
    if not now.has_ended() { told.push(line_of(now)) }
    now.has_ended()
  })

  told
}

fn line_of(game: Game) -> Line {
  Line { tenths: game.attempt?.tenths() else panic("it's free play"), advice: advice(game) }
}

// Plays until a tick leaves the game done, and returns false if the time runs out first.
// `first_waits` has the ticks before each of the first looks, and the rest keep the reader's beat.
fn Reader.play_until(
  self,
  edit game: Game,
  limit: Duration,
  first_waits: [Int],
  is_done: fn(Game) -> Bool,
) -> Bool {
  var looks = 0, next_look = first_waits[0]
  for tick in 0..limit.seconds() * ticks_per_second {
    if tick == next_look {
      @obey(edit game)
      looks += 1
      next_look += if looks < first_waits.size { first_waits[looks] } else { @look_ticks }
    }

    game.tick()
    if is_done(game) { return true }
  }

  false
}

fn Reader.obey(self, edit game: Game) {
  words = advice(game)
  if named_pace(words) is some(kmh) {
    (pace, reach) = (game.pedals.pace_kmh, @presses * pedals.step_kmh)
    set_pace(edit game, kmh.clamp(pace - reach, pace + reach))
  } else if words.contains("↑") {
    game.pedals.speed_up()
  }
}

fn named_pace(words: Str) -> Int? {
  rest = try (words.cut_text(" pace to ").1 else words.cut_text("a pace of ").1)
  rest.trim_prefix("about ").cut(' ').0.to_int() else panic("no pace in: {words}")
}
