// Helpers for the tests of saved times.
import ./attempt { Win }
import ./challenge { Challenge }
import ./game { Game }
import ./records { Records }

// Sets each pace at its second on the clock, and stops just before the win.
pub fn one_tick_short(challenge: Challenge, paces: [(Int, Int)]) -> Game {
  var game = Game.start(challenge)
  game.is_paused = false
  while game.attempt is some(attempt) and not attempt.has_ended() and attempt.held_ticks < 199 {
    for (kmh, seconds) in paces {
      if attempt.ticks != seconds * 20 { continue }
      while game.pedals.pace_kmh > kmh { game.pedals.slow_down() }
      while game.pedals.pace_kmh < kmh { game.pedals.speed_up() }
    }

    game.tick()
  }

  game
}

// Only driving makes a win.
fn drive(challenge: Challenge, paces: [(Int, Int)]) -> Win {
  var game = one_tick_short(challenge, paces)
  game.tick()
  game.attempt?.win() else panic("it didn't win")
}

pub const fast = drive(:one, [(12, 0), (40, 8), (50, 14)])  // 0:42.0
pub const slow = drive(:one, [(26, 0), (48, 20)])           // 1:07.0
pub const second = drive(:two, [(16, 0), (44, 20)])         // 0:51.3

pub fn listed(records: Records) -> List<Int> { Challenge.all.map(it => records.best.of(it) else 0) }

pub fn opened() -> Records {
  var records = Records.new()
  records.refresh()
  records
}
