fn run(edit game: Game, seconds: Int) {
  for _ in 0..seconds * ticks_per_second { game.tick() }
}

test "a player who does as the coach says clears the jam within three minutes" {
  var game = Game.new()
  game.pedals.tap_brakes()
  run(edit game, 20)
  count = each(2..=33)
  while game.road.cars.size > count { game.remove_car() }
  while game.road.cars.size < count { game.add_car() }

  for _ in 0..90 {
    match situation(game) {
      :cleared => break
      :jammed => while game.pedals.pace_kmh > patient_kmh(count) { game.pedals.slow_down() }
      :crawling => if game.pedals.pace_kmh < crawl_kmh { game.pedals.speed_up() }
      else => {}
    }

    run(edit game, 2)
  }

  expect situation(game) == :cleared
}

test "the coach says when there are too many cars to win" {
  var game = Game.new()
  while game.road.cars.size < 33 { game.add_car() }
  expect not advice(game).contains("Remove")
  game.add_car()
  expect advice(game) == "This many cars can barely beat a crawl. Remove one with -."
  while game.road.has_room() {
    game.add_car()
    expect advice(game) == "This many cars can only crawl. Remove some with -."
  }
}

test "an even crawl is called a crawl, and the jam's clock keeps running" {
  var game = Game.new()
  while game.pedals.pace_kmh > 10 { game.pedals.slow_down() }
  run(edit game, 120)
  expect headline(game).starts_with("CRAWLING 1:5") and advice(game).contains("doesn't count")
}

// Each headline in turn, without its clock, and the start of the advice that went with it.
fn story(edit game: Game, seconds: Int) -> List<(Text, Text)> {
  var told = List<(Text, Text)>()
  for _ in 0..seconds * ticks_per_second {
    game.tick()
    told.push((headline(game).trim_chars(clock_chars), advice(game).first_bytes(14)))
  }

  told.dedup()
  told
}

const clock_chars = ascii_set("0123456789: ")

test "the status line tells each stage of a jam, in order" {
  var game = Game.new()
  game.pedals.tap_brakes()
  expect story(edit game, 5)
    == [("FLOWING", "Tap space to b"), ("UNEVEN", "Watch the cars"), ("JAM", "Hold a pace of")]

  while game.pedals.pace_kmh > 30 { game.pedals.slow_down() }
  expect story(edit game, 90) == [
    ("JAM", "Hold a pace of"),
    ("JAM EASING", "The queue has "),
    ("SMOOTHING", "That's it. Kee"),
    ("JAM CLEARED", "Well driven! E"),
  ]

  expect headline(game) == "JAM CLEARED 0:50"
}

test "the pace in the advice is the one that's tested above" {
  var game = Game.new()
  game.pedals.tap_brakes()
  run(edit game, 20)
  (count, kmh) = each((24, 30), (25, 26), (29, 26), (30, 16), (33, 16))
  while game.road.cars.size < count { game.add_car() }
  expect patient_kmh(count) == kmh and advice(game).contains("about {kmh} km/h")
}

test "alone on the road, you're told how to add traffic" {
  var game = Game.new()
  while game.road.cars.size > 1 { game.remove_car() }
  expect advice(game).contains("Add traffic with +")
}
