import ./coach
import ./games { HalfKmh, after_a_tap, jam_of, run, set_cars, set_pace }
import ./reader { Reader }

test "a player who does as the coach says clears the jam within three minutes" {
  var game = after_a_tap(20)
  count = each(2..=33)
  set_cars(edit game, count)

  for _ in 0..90 {
    match situation(game) {
      :cleared => break
      :jammed => set_pace(edit game, min(game.pedals.pace_kmh, patient_kmh(count)))
      :crawling => if game.pedals.pace_kmh < crawl_kmh { game.pedals.speed_up() }
      else => {}
    }

    run(edit game, 2)
  }

  expect situation(game) == :cleared
}

test "the coach says when there are too many cars to win" {
  var game = Game.new()
  set_cars(edit game, 33)
  expect not coach.advice(game).contains("Remove")
  game.add_car()
  expect coach.advice(game) == "This many cars can barely beat a crawl. Remove one with -."
  while game.road.has_room() {
    game.add_car()
    expect coach.advice(game) == "This many cars can only crawl. Remove some with -."
  }
}

test "an even crawl is called a crawl, and the jam's clock keeps running" {
  var game = Game.new()
  set_pace(edit game, 10)
  run(edit game, 120)
  expect coach.headline(game).text.starts_with("CRAWLING 1:5")
    and coach.advice(game).contains("doesn't count")
}

// Each headline in turn, without its clock, and the start of the advice that went with it.
fn story(edit game: Game, seconds: Int) -> List<(Text, Text)> {
  var told = List<(Text, Text)>()
  for _ in 0..seconds * ticks_per_second {
    game.tick()
    told.push(
      (coach.headline(game).text.trim_chars(clock_chars), coach.advice(game).first_bytes(14))
    )
  }

  told.dedup()
  told
}

const clock_chars = ascii_set("0123456789: ")

test "the top line tells each stage of a jam, in order" {
  var game = Game.new()
  game.pedals.tap_brakes()
  expect story(edit game, 5)
    == [("FLOWING", "Tap space to b"), ("UNEVEN", "Watch the cars"), ("JAM", "Hold a pace of")]

  set_pace(edit game, 30)
  expect story(edit game, 90) == [
    ("JAM", "Hold a pace of"),
    ("JAM EASING", "The queue has "),
    ("SMOOTHING", "That's it. Kee"),
    ("JAM CLEARED", "Well driven! E"),
  ]

  expect coach.headline(game).text == "JAM CLEARED 0:50"
}

test "in a jam, the coach names a lower pace for heavier traffic" {
  var game = after_a_tap(20)
  (count, kmh) = each((24, 30), (25, 26), (29, 26), (30, 16), (33, 16))
  set_cars(edit game, count)
  expect patient_kmh(count) == kmh and coach.advice(game).contains("about {kmh} km/h")
}

test "alone on the road, you're told how to add traffic" {
  var game = Game.new()
  set_cars(edit game, 1)
  expect coach.advice(game).contains("Add traffic with +")
}

test "pressing ↑ for as long as the coach says to doesn't overshoot into a new jam" {
  var game = jam_of(32, 20)
  expect Reader { look_ticks: 40, presses: 10 }.clears(edit game)
}

test "pressing ↑ after a win, if the coach says to, doesn't bring the jam back" {
  var game = jam_of(31, 20)
  set_pace(edit game, 26)
  while game.judge.verdict is :jammed { game.tick() }
  expect not Reader { look_ticks: 40 }.jams_again(edit game)
}

test "the coach doesn't say to ease up while there's still a wave in a heavy crawl" {
  var game = jam_of(33, 10)
  run(edit game, 10)
  set_pace(edit game, 16)
  while situation(game) is not :crawling { game.tick() }
  expect judge.has_queue(game.road) and not coach.advice(game).contains("↑")
}

test "the coach doesn't say to hold a pace at which the ripples never fade" {
  var game = jam_of(30, 45, kmh: 34)
  expect Reader { look_ticks: 89 }.clears(edit game)
}

type Winnable = Int where 2 <= it <= 33
type Seconds = Int where 0 <= it <= 60

// The player has driven at any pace, changed the traffic, and let things run, before they read on.
test "whoever does just what the top line says clears any jam of up to 33 cars" (
  reader: Reader,
  count: Winnable,
  half_kmh: HalfKmh,
  before: Seconds,
  after: Seconds,
) {
  var game = jam_of(count, 3 + before, kmh: 2 * half_kmh)
  run(edit game, after)
  expect game.judge.verdict is not :jammed or reader.clears(edit game)
}

test "whoever goes on doing what the top line says keeps the jam away" (
  reader: Reader,
  count: Winnable,
) {
  var game = jam_of(count, 20)
  expect reader.clears(edit game) and not reader.jams_again(edit game)
}
