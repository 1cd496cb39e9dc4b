// The moments that a game can be taken back to.
import ./game { Game }
import ./units { ticks_per_second }

const ticks_per_press = 5 * ticks_per_second
const ticks_kept = 30 * ticks_per_second

// A moment is the whole game just before a tick, so it has the keys that were pressed at that time.
pub type Past {
  // These are oldest first, and frozen because the interface copies them all for each event.
  moments: Deque<Frozen<Game>> = Deque(),
  // Every moment since the game began that hasn't been taken back, so its size is the time now.
  pub readonly driven: ProofOnly<List<Game>> = proof_only([]),
  // The latest time that the game has reached.
  pub readonly latest: ProofOnly<Time> = proof_only(Time { ticks: 0 }),
}
  claim @driven.size <= @latest.ticks and @moments.size == @driven.size - earliest(@latest)
  claim every index in 0..@moments.size {
    identical(@moments[index].value, @driven[earliest(@latest) + index])
  }

pub spec data Time { ticks: Int }

// As far back as a game can go, which is 30 seconds before its latest time, or else its start.
spec fn earliest(latest: Time) -> Int { max(latest.ticks - 600, 0) }

// This is that game's own past. It has a moment for each tick that the player has driven, and none
// from another challenge, from before the start or from a drive that was taken back.
pub spec fn Past.leads_to(self, game: Game) -> Bool {
  start = if game.attempt is none { 0 } else { 1200 }
  game.judge.seen.size == start + @driven.size and every time, moment in @driven {
    moment.attempt?.challenge == game.attempt?.challenge
      and moment.judge.seen == game.judge.seen[..start + time]
  }
}

// Each new game needs a new one.
pub fn Past.new() -> Past {
  claim result.driven.size == 0 and result.latest.ticks == 0

  Past {}
}

pub fn Past.is_empty(self) -> Bool {
  claim result == (@driven.size == earliest(@latest))

  @moments.is_empty()
}

// Runs one tick of the game, and keeps the moment before it.
pub fn Past.tick(edit self, edit game: Game) {
  claim if (old game).is_running() {
    identical(@driven, old @driven + [old game])
      and @latest.ticks == max(old @latest.ticks, @driven.size)
  } else {
    identical(self, old self)
  }

  claim if (old self).leads_to(old game) { @leads_to(game) }

  if not game.is_running() { return }

  // After going back there's room again, so the oldest stays until the game passes its latest time.
  if @moments.size == ticks_kept { @moments.pop_front() }
  @moments.push_back(Frozen.of(game))
  @driven = proof_only(@driven + [game])
  @latest = proof_only(Time { ticks: max(@latest.ticks, @driven.size) })
  game.tick()
}

// Goes back five seconds, or as far as is left, and pauses.
pub fn Past.take_back(edit self, edit game: Game) {
  claim @latest == old @latest and @driven.size == max(old @driven.size - 100, earliest(@latest))
  claim identical(@driven, (old @driven)[..@driven.size])
  claim if (old self).leads_to(old game) { @leads_to(game) }

  // All of the game is as it was then, so there's nothing that could make it go on differently.
  claim game.is_paused_at(
    if (old self).is_empty() { old game } else { (old @driven)[@driven.size] }
  )

  if not @is_empty() {
    index = max(@moments.size - ticks_per_press, 0)
    game = copy @moments[index].value
    while @moments.size > index { @moments.pop_back() }
    @driven = proof_only(@driven[..earliest(@latest) + index])
  }

  game.is_paused = true
}
