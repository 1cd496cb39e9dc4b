// The best time for each challenge.
import json { Json }
import ./attempt { Win }
import ./challenge { Challenge, WinningTime }

// The field has no default, so that a file without it isn't taken for one with no times.
pub type BestTimes { tenths: [WinningTime?; 5] }
pub BestTimes is Json { is_saved = true }
pub BestTimes is Equal

pub fn BestTimes.new() -> BestTimes {
  claim every challenge in Challenge.all { result.of(challenge) is none }

  BestTimes { tenths: [none; 5] }
}

pub fn BestTimes.of(self, challenge: Challenge) -> WinningTime? { @tenths[Int(challenge)] }

// Whether these have the win's time, or a faster one.
pub fn BestTimes.covers(self, win: Win) -> Bool {
  @of(win.challenge) is some(time) and time <= win.time
}

// No time is lost, or replaced by a slower one.
pub spec fn keeps(times: BestTimes, earlier: BestTimes) -> Bool {
  every challenge in Challenge.all {
    if earlier.of(challenge) is some(was) { times.of(challenge) is some(now) and now <= was }
  }
}

pub fn BestTimes.add(edit self, win: Win) {
  claim keeps(self, old self)
  claim @of(win.challenge) is some(time) and time <= win.time

  // The only time that can come in is the win's, for its own challenge.
  claim every challenge in Challenge.all {
    @of(challenge) == (old self).of(challenge)
      or (challenge == win.challenge and @of(challenge) == win.time)
  }

  @tenths[Int(win.challenge)] = faster(@of(win.challenge), win.time)
}

pub fn BestTimes.merge(edit self, other: BestTimes) {
  claim keeps(self, old self) and keeps(self, other)

  // No time is made up, or moved from one challenge to another.
  claim every challenge in Challenge.all {
    @of(challenge) == (old self).of(challenge) or @of(challenge) == other.of(challenge)
  }

  for index in 0..@tenths.size { @tenths[index] = faster(@tenths[index], other.tenths[index]) }
}

pub fn faster(one: WinningTime?, other: WinningTime?) -> WinningTime? {
  if one is some(time) and other is some(other_time) { return min(time, other_time) }
  one else other
}
