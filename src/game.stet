// The whole state of a game, and what the player can do to it. It knows nothing of the screen.
import ./history { History }
import ./judge { Judge }
import ./pedals { Pedals }
import ./road { Road, has_one_more, tail_ahead }
import ./traffic

pub type Game {
  pub readonly road: Road,
  pub pedals: Pedals = Pedals.new(),
  pub readonly judge: Judge = Judge.new(),
  pub readonly history: History = History.new(),
  pub is_paused: Bool = false,
}
  // The judge's verdict is about the cars that are really on the road.
  claim if @judge.smooth_ticks > 0 { judge.moves_smoothly(@road.cars) }

pub fn Game.new() -> Game { Game { road: traffic.flowing_road(traffic.starting_cars) } }

pub fn Game.tick(edit self) {
  claim if old @is_paused { identical(self, old self) }

  // The judge sees every tick.
  claim if not old @is_paused { @judge.seen == old @judge.seen + [@road.cars] }

  claim @road.cars.size == (old @road).cars.size
  claim every index, was in (old @road).cars {
    was.nose <= @road.cars[index].nose <= tail_ahead((old @road).cars, index)
  }

  claim if not old @is_paused {
    every index in 1..@road.cars.size {
      @road.cars[index].speed
        == traffic.reaction((old @road).cars[index].speed, (old @road).ahead_of(index))
    }
  }

  if @is_paused { return }
  traffic.step(edit @road, edit @pedals)
  @judge.watch(@road)
  @history.record(@road)
}

pub fn Game.add_car(edit self) {
  claim @road.cars == old @road.cars
    or (has_one_more(@road.cars, old @road.cars) and @judge.smooth_ticks == 0)

  if @road.add_car() { @judge.start_count_again() }
}

pub fn Game.remove_car(edit self) {
  claim @road.cars == old @road.cars
    or (has_one_more(old @road.cars, @road.cars) and @judge.smooth_ticks == 0)

  if @road.remove_car() { @judge.start_count_again() }
}
