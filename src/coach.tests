fn run(edit game: Game, seconds: Int) {
  for _ in 0..seconds * ticks_per_second { game.tick() }
}

test "a player who does as the coach says clears the jam within three minutes" {
  var game = Game.new()
  game.pedals.tap_brakes()
  run(edit game, 20)
  count = each(2..=33)
  while game.road.cars.size > count { game.remove_car() }
  while game.road.cars.size < count { game.add_car() }

  for _ in 0..90 {
    match situation(game) {
      :cleared => break
      :jammed => while game.pedals.pace_kmh > patient_kmh(count) { game.pedals.slow_down() }
      :crawling => if game.pedals.pace_kmh < crawl_kmh { game.pedals.speed_up() }
      else => {}
    }

    run(edit game, 2)
  }

  expect situation(game) == :cleared
}

test "the coach says when there are too many cars to win" {
  var game = Game.new()
  while game.road.cars.size < 33 { game.add_car() }
  expect not advice(game).contains("Remove")
  game.add_car()
  expect advice(game) == "This many cars can barely beat a crawl. Remove one with -."
  while game.road.has_room() {
    game.add_car()
    expect advice(game) == "This many cars can only crawl. Remove some with -."
  }
}

test "an even crawl is called a crawl, and the jam's clock keeps running" {
  var game = Game.new()
  while game.pedals.pace_kmh > 10 { game.pedals.slow_down() }
  run(edit game, 120)
  expect headline(game).starts_with("CRAWLING 1:5") and advice(game).contains("doesn't count")
}
