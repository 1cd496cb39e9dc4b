import ./challenge { Challenge }
import ./games { after_a_tap, jam_of, run, running, set_cars, set_pace, too_late }
import ./reader { LookTicks, Presses, Reader }
import ./road { Road }

test "a player who does as the coach says clears the jam within three minutes" {
  var game = after_a_tap(20)
  count = each(2..=33)
  set_cars(edit game, count)

  for _ in 0..90 {
    match situation(game) {
      :cleared => break
      :jammed => set_pace(edit game, min(game.pedals.pace_kmh, patient_kmh(count)))
      :crawling => if game.pedals.pace_kmh < crawl_kmh { game.pedals.speed_up() }
      else => {}
    }

    run(edit game, 2)
  }

  expect situation(game) == :cleared
}

test "the coach says when there are too many cars to win" {
  var game = Game.new()
  set_cars(edit game, 33)
  expect not advice(game).contains("Remove")
  game.add_car()
  expect advice(game) == "This many cars can barely beat a crawl. Remove one with -."
  while game.road.has_room() {
    game.add_car()
    expect advice(game) == "This many cars can only crawl. Remove some with -."
  }
}

test "an even crawl is called a crawl, and the jam's clock keeps running" {
  var game = Game.new()
  set_pace(edit game, 10)
  run(edit game, 120)
  expect headline(game).starts_with("CRAWLING 1:5") and advice(game).contains("doesn't count")
}

// Each headline in turn, without its clock, and the start of the advice that went with it.
fn story(edit game: Game, seconds: Int) -> List<(Text, Text)> {
  var told = List<(Text, Text)>()
  for _ in 0..seconds * ticks_per_second {
    game.tick()
    told.push((headline(game).trim_chars(clock_chars), advice(game).first_bytes(14)))
  }

  told.dedup()
  told
}

const clock_chars = ascii_set("0123456789: ")

test "the top line tells each stage of a jam, in order" {
  var game = Game.new()
  game.pedals.tap_brakes()
  expect story(edit game, 5)
    == [("FLOWING", "Tap space to b"), ("UNEVEN", "Watch the cars"), ("JAM", "Hold a pace of")]

  set_pace(edit game, 30)
  expect story(edit game, 90) == [
    ("JAM", "Hold a pace of"),
    ("JAM EASING", "The queue has "),
    ("SMOOTHING", "That's it. Kee"),
    ("JAM CLEARED", "Well driven! E"),
  ]

  expect headline(game) == "JAM CLEARED 0:50"
}

test "in a jam, the coach names a lower pace for heavier traffic" {
  var game = after_a_tap(20)
  (count, kmh) = each((24, 30), (25, 26), (29, 26), (30, 16), (33, 16))
  set_cars(edit game, count)
  expect patient_kmh(count) == kmh and advice(game).contains("about {kmh} km/h")
}

test "alone on the road, you're told how to add traffic" {
  var game = Game.new()
  set_cars(edit game, 1)
  expect advice(game).contains("Add traffic with +")
}

test "pressing ↑ for as long as the coach says to doesn't overshoot into a new jam" {
  var game = jam_of(32, 20)
  expect Reader { look_ticks: 40, presses: 10 }.clears(edit game)
}

test "pressing ↑ after a win, if the coach says to, doesn't bring the jam back" {
  var game = jam_of(31, 20)
  set_pace(edit game, 26)
  while game.judge.verdict is :jammed { game.tick() }
  expect not Reader { look_ticks: 40 }.jams_again(edit game)
}

test "the coach doesn't say to ease up while there's still a wave in a heavy crawl" {
  var game = jam_of(33, 10)
  run(edit game, 10)
  set_pace(edit game, 16)
  while situation(game) is not :crawling { game.tick() }
  expect judge.has_queue(game.road) and not advice(game).contains("↑")
}

test "the coach doesn't say to hold a pace at which the ripples never fade" {
  var game = jam_of(30, 45, kmh: 34)
  expect Reader { look_ticks: 89 }.clears(edit game)
}

type Winnable = Int where 2 <= it <= 33
type Seconds = Int where 0 <= it <= 60
type HalfKmh = Int where 0 <= it <= 40

// The player has driven at any pace, changed the traffic, and let things run, before they read on.
test "whoever does just what the top line says clears any jam of up to 33 cars" (
  reader: Reader,
  count: Winnable,
  half_kmh: HalfKmh,
  before: Seconds,
  after: Seconds,
) {
  var game = jam_of(count, 3 + before, kmh: 2 * half_kmh)
  run(edit game, after)
  expect game.judge.verdict is not :jammed or reader.clears(edit game)
}

test "whoever goes on doing what the top line says keeps the jam away" (
  reader: Reader,
  count: Winnable,
) {
  var game = jam_of(count, 20)
  expect reader.clears(edit game) and not reader.jams_again(edit game)
}

// The slowest of these presses one key every five seconds, which is enough only from 0:00.0.
test "whoever does just what the top line says wins every challenge" {
  start = running(each(Challenge.all))
  presses = each(1, 2, 3, 10)
  for look_ticks in 1..=100 { expect Reader { look_ticks, presses }.wins(start) }
}

// The top line's promise is for a first press within five seconds, and then one in every four.
type FirstTick = Int where 0 <= it <= 100
type Wait = Int where 1 <= it <= 80

// After the waits that are listed, each is the full four seconds.
fn wins_after_waits(take game: Game, first_tick: FirstTick, waits: [Wait]) -> Bool {
  Reader { look_ticks: 80 }.wins(game, [Int(first_tick)] + waits.map(wait => Int(wait)))
}

test "a press every four seconds wins, from any start in the first five" {
  start = running(each(Challenge.all))
  for first_tick in 0..=100 { expect wins_after_waits(start, first_tick, []) }
}

test "uneven presses win too, if the first is within five seconds and the rest within four" (
  challenge: Challenge,
  first_tick: FirstTick,
  waits: List<Wait>,
) {
  expect wins_after_waits(running(challenge), first_tick, waits)
}

// A search for the worst timing found none that lost, and this one came closest, at 2:56.1.
expect wins_after_waits(running(:one), 89, [
  80, 80, 80, 78, 80, 27, 80, 80, 80, 80, 71, 80, 5, 10, 80, 80, 6, 80, 21, 80, 61, 80, 80, 80, 80,
  80, 80, 80, 80, 80, 80, 80, 80, 80, 80, 80, 43, 80, 80, 80, 77, 27, 76, 72, 12, 17,
])

type Blunder { half_kmh: HalfKmh, brakes: Bool, ticks: LookTicks }
type Blunders = List<Blunder> where it.size <= 6

test "the top line still leads to a win after up to half a minute of any driving" (
  challenge: Challenge,
  blunders: Blunders,
  presses: Presses,
) {
  var game = running(challenge)
  for blunder in blunders {
    set_pace(edit game, 2 * blunder.half_kmh)
    if blunder.brakes { game.pedals.tap_brakes() }
    for _ in 0..blunder.ticks { game.tick() }
  }

  expect Reader { look_ticks: 10, presses }.wins(game)
}

test "the top line doesn't say to go faster while a ripple is left that would grow" {
  var game = running(:five)
  for (kmh, brakes) in [
    (30, false),
    (76, true),
    (60, true),
    (18, false),
    (26, false),
    (26, false),
  ] {
    set_pace(edit game, kmh)
    if brakes { game.pedals.tap_brakes() }
    run(edit game, 5)
  }

  expect Reader { look_ticks: 10, presses: 10 }.wins(game)
}

test "the top line tells each stage of a challenge, in order" {
  var game = Game.start(:one)
  expect headline(game) == "JAM 0:00.0"
  expect pause_note(game) == "PAUSED. Press p to go on. Lower pace to 20 with ↓."
  game.is_paused = false
  var told = Reader { look_ticks: 1 }.transcript(edit game).map(line => line.advice)
  told.dedup()
  expect told == [
    "Lower pace to 20 with ↓, and let a long gap open.",
    "Hold pace 20, and let a long gap open.",
    "Hold pace 20 while the ripples fade.",
    "Raise pace to 48 with ↑, and go faster for the goal.",
    "Hold pace 48 while the traffic evens out.",
    "Hold pace 48 for ten seconds. That's the goal.",
  ]
}

test "clearing the jam doesn't end a challenge, and the top line says to go faster" {
  var game = running(:one)
  set_pace(edit game, 30)
  while game.judge.verdict is :jammed { game.tick() }
  expect headline(game) == "JAM CLEARED 0:46.5" and advice(game).contains("go faster")
  run(edit game, 60)
  expect headline(game) == "JAM CLEARED 1:46.5" and advice(game).contains("go faster")
}

test "in challenge 5, a press every four seconds wins, and one every five is told that it's late" {
  (ticks, warned_at, ending) =
    each((80, none, "YOU WIN 2:41.3"), (100, some(1701), "TIME IS UP 3:00.0"))

  var game = running(:five)
  told = Reader { look_ticks: ticks }.transcript(edit game, [ticks])
  expect told.first_where(line => line.advice == too_late)?.tenths == warned_at
  expect headline(game) == ending
}

// Whether it would be won if the traffic were perfect from the next tick on.
fn could_win(take attempt: Attempt) -> Bool {
  perfect = Road.new(1, from_kmh(50))
  while not attempt.has_ended() { attempt.watch(perfect) }
  attempt.win() is not none
}

// Drives on, and reads the top line at each tick of the last 15 seconds.
fn expect_honest(edit game: Game, ticks: Int) {
  for _ in 0..ticks {
    some(attempt) = copy game.attempt else panic("it's a challenge")
    if attempt.has_ended() { return }
    if attempt.tenths() >= 1650 {
      if could_win(attempt) {
        expect advice(game).contains(" pace ") and pause_note(game).contains(" pace ")
      } else {
        expect advice(game) == too_late and pause_note(game) == "PAUSED. {too_late}"
      }
    }

    game.tick()
  }
}

// Speeding up at about 2:13 wins at the very last tick.
test "the top line names a pace just while there's time to win, however close it is" {
  var game = running(:one), endings = List<Text>()
  set_pace(edit game, 26)
  run(edit game, 133)
  for _ in 0..5 {
    var hurried = copy game
    set_pace(edit hurried, 48)
    expect_honest(edit hurried, 3600)
    endings.push_unique(headline(hurried))
    game.tick()
  }

  expect endings.has("YOU WIN 3:00.0") and endings.has("TIME IS UP 3:00.0")
}

type Dawdle = Int where 100 <= it <= 160

test "after a late start and any blunders, a pace is named just while there's time to win" (
  challenge: Challenge,
  seconds: Dawdle,
  blunders: Blunders,
) {
  var game = running(challenge)
  set_pace(edit game, 20)
  run(edit game, seconds)
  set_pace(edit game, challenge.goal_kmh.round_up(2))
  expect_honest(edit game, (168 - seconds) * ticks_per_second)
  for blunder in blunders {
    expect_honest(edit game, blunder.ticks)
    set_pace(edit game, 2 * blunder.half_kmh)
    if blunder.brakes { game.pedals.tap_brakes() }
  }

  expect_honest(edit game, 3600)
}
