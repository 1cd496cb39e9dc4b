// The winning drives that the tests share, and helpers for the tests of saved times.
import ./attempt { Win }
import ./challenge { Challenge }
import ./game { Game }
import ./games { run, running, set_pace }
import ./records { Records }

// Each pace in km/h, and the second on the challenge's clock at which it's set.
pub type Paces = List<(Int, Int)>

pub table Drive | challenge: Challenge | tenths: Int | paces: Paces {
  gold          | :one                 | 420         | [(12, 0), (40, 8), (50, 14)]
  silver        | :one                 | 670         | [(26, 0), (48, 20)]
  bronze        | :one                 | 869         | [(26, 0), (48, 40)]
  second        | :two                 | 513         | [(16, 0), (44, 20)]
}

// Drives from the start, and stops once the last pace is set.
pub fn after_paces(challenge: Challenge, paces: Paces) -> Game {
  var game = running(challenge), now = 0
  for (kmh, second) in paces {
    run(edit game, second - now)
    set_pace(edit game, kmh)
    now = second
  }

  game
}

pub fn Drive.one_tick_short(self) -> Game {
  var game = after_paces(@challenge, @paces)
  while game.is_running() and game.attempt?.held_ticks != 199 { game.tick() }
  game
}

// Only driving makes a win.
fn Drive.win(self) -> Win {
  var game = @one_tick_short()
  game.tick()
  game.attempt?.win() else panic("it didn't win")
}

pub const gold_win = Drive.gold.win()
pub const silver_win = Drive.silver.win()
pub const second_win = Drive.second.win()

pub fn listed(records: Records) -> List<Int> { Challenge.all.map(it => records.best.of(it) else 0) }

pub fn opened() -> Records {
  var records = Records.new()
  records.sync_with_file()
  records
}
