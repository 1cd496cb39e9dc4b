// The moments that a game can be taken back to.
import ./game { Game }
import ./units { ticks_per_second }

const ticks_per_press = 5 * ticks_per_second
const ticks_kept = 30 * ticks_per_second

// A moment is the whole game just before a tick, so it has the keys that were pressed at that time.
// They're oldest first, and frozen because the interface copies them all for each event.
pub type Past { moments: Deque<Frozen<Game>> = Deque() }

// Each new game needs a new one.
pub fn Past.new() -> Past { Past {} }

pub fn Past.is_empty(self) -> Bool { @moments.is_empty() }

// Runs one tick of the game, and keeps the moment before it.
pub fn Past.tick(edit self, edit game: Game) {
  if not game.is_running() { return }

  // After going back there's room again, so the oldest stays until the game passes its latest time.
  if @moments.size == ticks_kept { @moments.pop_front() }
  @moments.push_back(Frozen.of(game))
  game.tick()
}

// Goes back five seconds, or as far as is left, and pauses.
pub fn Past.take_back(edit self, edit game: Game) {
  if not @is_empty() {
    index = max(@moments.size - ticks_per_press, 0)
    game = copy @moments[index].value
    while @moments.size > index { @moments.pop_back() }
  }

  game.is_paused = true
}
