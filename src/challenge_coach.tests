import ./challenge { Challenge }
import ./coach
import ./games { HalfKmh, run, running, set_pace, too_late }
import ./reader { LookTicks, Presses, Reader }
import ./road { Road }
import ./units { ticks_per_second }

// The slowest of these presses one key every five seconds, which is enough only from 0:00.0.
test "whoever does just what the top line says wins every challenge" {
  start = running(each(Challenge.all))
  presses = each(1, 2, 3, 10)
  for look_ticks in 1..=100 { expect Reader { look_ticks, presses }.wins(start) }
}

// The top line's promise is for a first press within five seconds, and then one in every four.
type FirstTick = Int where 0 <= it <= 100
type Wait = Int where 1 <= it <= 80

// After the waits that are listed, each is the full four seconds.
fn wins_after_waits(take game: Game, first_tick: FirstTick, waits: [Wait]) -> Bool {
  Reader { look_ticks: 80 }.wins(game, [Int(first_tick)] + waits.map(wait => Int(wait)))
}

test "a press every four seconds wins, from any start in the first five" {
  start = running(each(Challenge.all))
  for first_tick in 0..=100 { expect wins_after_waits(start, first_tick, []) }
}

test "uneven presses win too, if the first is within five seconds and the rest within four" (
  challenge: Challenge,
  first_tick: FirstTick,
  waits: List<Wait>,
) {
  expect wins_after_waits(running(challenge), first_tick, waits)
}

// A search for the worst timing found none that lost, and this one came closest, at 2:56.1.
expect wins_after_waits(running(:one), 89, [
  80, 80, 80, 78, 80, 27, 80, 80, 80, 80, 71, 80, 5, 10, 80, 80, 6, 80, 21, 80, 61, 80, 80, 80, 80,
  80, 80, 80, 80, 80, 80, 80, 80, 80, 80, 80, 43, 80, 80, 80, 77, 27, 76, 72, 12, 17,
])

type Blunder { half_kmh: HalfKmh, brakes: Bool, ticks: LookTicks }
type Blunders = List<Blunder> where it.size <= 6

test "the top line still leads to a win after up to half a minute of any driving" (
  challenge: Challenge,
  blunders: Blunders,
  presses: Presses,
) {
  var game = running(challenge)
  for blunder in blunders {
    set_pace(edit game, 2 * blunder.half_kmh)
    if blunder.brakes { game.pedals.tap_brakes() }
    for _ in 0..blunder.ticks { game.tick() }
  }

  expect Reader { look_ticks: 10, presses }.wins(game)
}

test "the top line doesn't say to go faster while a ripple is left that would grow" {
  var game = running(:five)
  for (kmh, brakes) in [
    (30, false),
    (76, true),
    (60, true),
    (18, false),
    (26, false),
    (26, false),
  ] {
    set_pace(edit game, kmh)
    if brakes { game.pedals.tap_brakes() }
    run(edit game, 5)
  }

  expect Reader { look_ticks: 10, presses: 10 }.wins(game)
}

test "the top line tells each stage of a challenge, in order" {
  var game = Game.start(:one)
  expect coach.headline(game).text == "JAM 0:00.0"
  expect coach.advice(game) == "PAUSED. Press p to go on. Lower pace to 20 with ↓."
  game.is_paused = false
  var told = Reader { look_ticks: 1 }.transcript(edit game).map(line => line.advice)
  told.dedup()
  expect told == [
    "Lower pace to 20 with ↓, and let a long gap open.",
    "Hold pace 20, and let a long gap open.",
    "Hold pace 20 while the ripples fade.",
    "Raise pace to 48 with ↑, and go faster for the goal.",
    "Hold pace 48 while the traffic evens out.",
    "Hold pace 48 for ten seconds. That's the goal.",
  ]
}

test "clearing the jam doesn't end a challenge, and the top line says to go faster" {
  var game = running(:one)
  set_pace(edit game, 30)
  while game.judge.verdict is :jammed { game.tick() }
  expect coach.headline(game).text == "JAM CLEARED 0:46.5"
    and coach.advice(game).contains("go faster")
  run(edit game, 60)
  expect coach.headline(game).text == "JAM CLEARED 1:46.5"
    and coach.advice(game).contains("go faster")
}

test "in challenge 5, a press every four seconds wins, and one every five is told that it's late" {
  (ticks, warned_at, ending) =
    each((80, none, "YOU WIN 2:41.3"), (100, some(1701), "TIME IS UP 3:00.0"))

  var game = running(:five)
  told = Reader { look_ticks: ticks }.transcript(edit game, [ticks])
  expect told.first_where(line => line.advice == too_late)?.tenths == warned_at
  expect coach.headline(game).text == ending
}

// Whether it would be won if the traffic were perfect from the next tick on.
fn could_win(take attempt: Attempt) -> Bool {
  perfect = Road.new(1, from_kmh(50))
  while not attempt.has_ended() { attempt.watch(perfect) }
  attempt.win() is not none
}

fn advice_in_a_pause(take game: Game) -> Text {
  game.is_paused = true
  coach.advice(game)
}

// Drives on, and reads the top line at each tick of the last 15 seconds.
fn expect_honest(edit game: Game, ticks: Int) {
  for _ in 0..ticks {
    some(attempt) = copy game.attempt else panic("it's a challenge")
    if attempt.has_ended() { return }
    if attempt.tenths() >= 1650 {
      if could_win(attempt) {
        expect coach.advice(game).contains(" pace ") and advice_in_a_pause(game).contains(" pace ")
      } else {
        expect coach.advice(game) == too_late and advice_in_a_pause(game) == "PAUSED. {too_late}"
      }
    }

    game.tick()
  }
}

// Speeding up at about 2:13 wins at the very last tick.
test "the top line names a pace just while there's time to win, however close it is" {
  var game = running(:one), endings = List<Text>()
  set_pace(edit game, 26)
  run(edit game, 133)
  for _ in 0..5 {
    var hurried = copy game
    set_pace(edit hurried, 48)
    expect_honest(edit hurried, 3600)
    endings.push_unique(coach.headline(hurried).text)
    game.tick()
  }

  expect endings.has("YOU WIN 3:00.0") and endings.has("TIME IS UP 3:00.0")
}

type Dawdle = Int where 100 <= it <= 160

test "after a late start and any blunders, a pace is named just while there's time to win" (
  challenge: Challenge,
  seconds: Dawdle,
  blunders: Blunders,
) {
  var game = running(challenge)
  set_pace(edit game, 20)
  run(edit game, seconds)
  set_pace(edit game, challenge.goal_kmh.round_up(2))
  expect_honest(edit game, (168 - seconds) * ticks_per_second)
  for blunder in blunders {
    expect_honest(edit game, blunder.ticks)
    set_pace(edit game, 2 * blunder.half_kmh)
    if blunder.brakes { game.pedals.tap_brakes() }
  }

  expect_honest(edit game, 3600)
}
