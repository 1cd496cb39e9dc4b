// The whole state of a game, and what the player can do to it. It knows nothing of the screen.
import ./history { History }
import ./judge { Judge, Verdict }
import ./pedals { Pedals }
import ./road { Road, has_one_more, tail_ahead }
import ./traffic

pub type Game {
  pub readonly road: Road,
  pub pedals: Pedals = Pedals.new(),
  pub readonly judge: Judge = Judge.new(),
  pub readonly history: History = History.new(),
  pub is_paused: Bool = false,
}
  // The judge's verdict is about the cars that are really on the road.
  claim if @judge.smooth_ticks > 0 { judge.moves_smoothly(@road.cars) }

  // Only time settles a jam. No other method, even one that's added later, can end one, start one
  // or earn the credit for one.
  claim every method except [tick] {
    (@judge.verdict is :jammed) == (old @judge.verdict is :jammed)
      and if @road.cars == old @road.cars {
        identical(@judge, old @judge)
      } else {
        @judge.smooth_ticks == 0
          and @judge.jam_ticks == old @judge.jam_ticks
          and @judge.seen == old @judge.seen
      }
  }

pub fn Game.new() -> Game {
  claim result.judge.verdict is :no_jam and result.judge.smooth_ticks == 0

  Game { road: traffic.flowing_road(traffic.starting_cars) }
}

pub fn Game.tick(edit self) {
  claim if old @is_paused { identical(self, old self) }

  // The judge sees every tick, and counts the smooth ones.
  claim if not old @is_paused {
    @judge.seen == old @judge.seen + [@road.cars]
      and @judge.smooth_ticks
        == if judge.moves_smoothly(@road.cars) { old @judge.smooth_ticks + 1 } else { 0 }
  }

  // A jam ends at the 200th smooth tick on end, no sooner and no later, and is then cleared.
  claim if old @judge.verdict is :jammed {
    @judge.verdict == if @judge.smooth_ticks >= 200 { Verdict.cleared } else { Verdict.jammed }
  }

  // There's no credit without a jam.
  claim if old @judge.verdict is :no_jam { @judge.verdict is not :cleared }

  // A jam begins as soon as another driver is held up, and not otherwise.
  claim if not old @is_paused and old @judge.verdict is not :jammed {
    (@judge.verdict is :jammed) == judge.holds_someone_up(@road.cars)
  }

  claim if old @judge.verdict is :cleared {
    (@judge.verdict is :cleared) == judge.moves_smoothly(@road.cars)
  }

  claim @road.cars.size == (old @road).cars.size
  claim every index, was in (old @road).cars {
    was.nose <= @road.cars[index].nose <= tail_ahead((old @road).cars, index)
  }

  claim if not old @is_paused {
    every index in 1..@road.cars.size {
      @road.cars[index].speed
        == traffic.reaction((old @road).cars[index].speed, (old @road).ahead_of(index))
    }
  }

  if @is_paused { return }
  traffic.step(edit @road, edit @pedals)
  @judge.watch(@road)
  @history.record(@road)
}

pub fn Game.add_car(edit self) {
  claim if (old @road).has_room() {
    has_one_more(@road.cars, old @road.cars) and @judge.smooth_ticks == 0
  } else {
    @road.cars == old @road.cars
  }

  if @road.add_car() { @judge.start_count_again() }
}

pub fn Game.remove_car(edit self) {
  claim if old @road.cars.size > 1 {
    has_one_more(old @road.cars, @road.cars) and @judge.smooth_ticks == 0
  } else {
    @road.cars == old @road.cars
  }

  if @road.remove_car() { @judge.start_count_again() }
}
