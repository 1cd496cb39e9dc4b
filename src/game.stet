// The whole state of a game, and what the player can do to it. It knows nothing of the screen.
import ./attempt { Attempt, meets_goal }
import ./challenge { Challenge }
import ./history { History }
import ./judge { Judge, Verdict }
import ./pedals { Pedals }
import ./road { Road, has_one_more, tail_ahead }
import ./traffic
import ./units { ticks_per_second }

// How long a challenge's jam has had to grow before the clock starts.
const lead_in_ticks = 60 * ticks_per_second

pub type Game {
  pub readonly road: Road,
  pub pedals: Pedals = Pedals.new(),
  pub readonly judge: Judge = Judge.new(),
  pub readonly history: History = History.new(),
  pub is_paused: Bool = false,
  // This is none in free play.
  pub readonly attempt: Attempt? = none,
}
  // The judge's verdict is about the cars that are really on the road.
  claim if @judge.smooth_ticks > 0 { judge.moves_smoothly(@road.cars) }

  // Only time settles a jam. No other method, even one that's added later, can end one, start one
  // or earn the credit for one.
  claim every method except [tick] {
    (@judge.verdict is :jammed) == (old @judge.verdict is :jammed)
      and if @road.cars == old @road.cars {
        identical(@judge, old @judge)
      } else {
        @judge.smooth_ticks == 0
          and @judge.jam_ticks == old @judge.jam_ticks
          and @judge.seen == old @judge.seen
      }
  }

  // A challenge has its own cars, and its clock has counted every tick since the first minute.
  claim if @attempt is some(attempt) {
    @road.cars.size == attempt.challenge.cars and @judge.seen.size == 1200 + attempt.ticks
  }

  // Only time moves a challenge on. No other method can begin one, or touch its cars or its clock.
  claim every method except [tick] {
    identical(@attempt, old @attempt) and if @attempt is not none { @road.cars == old @road.cars }
  }

pub fn Game.new() -> Game {
  claim result.judge.verdict is :no_jam and result.judge.smooth_ticks == 0
  claim result.attempt is none

  Game { road: traffic.flowing_road(traffic.starting_cars) }
}

// The standard start, which is made by playing it.
pub fn Game.start(challenge: Challenge) -> Game uses nothing {
  claim result.is_paused
  claim result.attempt is some(attempt) and attempt.challenge == challenge and attempt.ticks == 0

  var game = Game.new()
  while game.road.cars.size < challenge.cars { game.add_car() }

  game.pedals.tap_brakes()
  for ticks in 0..lead_in_ticks {
    invariant game.judge.seen.size == ticks and game.attempt is none and not game.is_paused

    game.tick()
  }

  Game { ..game, is_paused: true, attempt: Attempt.new(challenge) }
}

// Starts the same challenge again, or free play.
pub fn Game.restarted(self) -> Game {
  if @attempt is some(attempt) { Game.start(attempt.challenge) } else { Game.new() }
}

// Whether this is a challenge that has been won, or has run out of time.
pub fn Game.has_ended(self) -> Bool { @attempt is some(attempt) and attempt.has_ended() }

pub fn Game.is_running(self) -> Bool {
  claim if @attempt is none { result == not @is_paused }

  not @is_paused and not @has_ended()
}

// The two are the same in every way, but that this one is paused.
pub spec fn Game.is_paused_at(self, moment: Game) -> Bool {
  identical(self, Game { ..moment, is_paused: true })
}

pub fn Game.tick(edit self) {
  claim if old @is_paused or (old self).has_ended() { identical(self, old self) }
  claim @is_paused == old @is_paused and (@attempt is none) == (old @attempt is none)

  // A challenge's clock counts every tick, and it's these cars that have to meet its goal.
  claim if (old self).is_running() and old @attempt is some(was) {
    @attempt is some(now)
      and now.challenge == was.challenge
      and now.seen == was.seen + [@road.cars]
      and now.held_ticks
        == if meets_goal(@road.cars, was.challenge) { was.held_ticks + 1 } else { 0 }
  }

  // The judge sees every tick, and counts the smooth ones.
  claim if (old self).is_running() {
    @judge.seen == old @judge.seen + [@road.cars]
      and @judge.smooth_ticks
        == if judge.moves_smoothly(@road.cars) { old @judge.smooth_ticks + 1 } else { 0 }
  }

  // A jam ends at the 200th smooth tick on end, no sooner and no later, and is then cleared.
  claim if old @judge.verdict is :jammed {
    @judge.verdict == if @judge.smooth_ticks >= 200 { Verdict.cleared } else { Verdict.jammed }
  }

  // There's no credit without a jam.
  claim if old @judge.verdict is :no_jam { @judge.verdict is not :cleared }

  // A jam begins as soon as another driver is held up, and not otherwise.
  claim if (old self).is_running() and old @judge.verdict is not :jammed {
    (@judge.verdict is :jammed) == judge.holds_someone_up(@road.cars)
  }

  claim if old @judge.verdict is :cleared {
    (@judge.verdict is :cleared) == judge.moves_smoothly(@road.cars)
  }

  claim @road.cars.size == (old @road).cars.size
  claim every index, was in (old @road).cars {
    was.nose <= @road.cars[index].nose <= tail_ahead((old @road).cars, index)
  }

  claim if (old self).is_running() {
    every index in 1..@road.cars.size {
      @road.cars[index].speed
        == traffic.reaction((old @road).cars[index].speed, (old @road).ahead_of(index))
    }
  }

  if not @is_running() { return }
  traffic.step(edit @road, edit @pedals)
  @judge.watch(@road)
  @history.record(@road)
  if edit @attempt is some(attempt) { attempt.watch(@road) }
}

pub fn Game.add_car(edit self) {
  claim if @attempt is none and (old @road).has_room() {
    has_one_more(@road.cars, old @road.cars) and @judge.smooth_ticks == 0
  } else {
    @road.cars == old @road.cars
  }

  if @attempt is none and @road.add_car() { @judge.start_count_again() }
}

pub fn Game.remove_car(edit self) {
  claim if @attempt is none and old @road.cars.size > 1 {
    has_one_more(old @road.cars, @road.cars) and @judge.smooth_ticks == 0
  } else {
    @road.cars == old @road.cars
  }

  if @attempt is none and @road.remove_car() { @judge.start_count_again() }
}
