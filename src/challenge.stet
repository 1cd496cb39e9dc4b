// The challenges, their medals, and how their times are written.

pub table Challenge | cars: Size | goal_kmh: Int | gold_seconds: Int {
  one               | 22         | 47            | 55
  two               | 24         | 43            | 60
  three             | 26         | 39            | 75
  four              | 28         | 35            | 90
  five              | 30         | 31            | 105
}

pub fn Challenge.number(self) -> Int { Int(self) + 1 }

// How long a win took, in tenths of a second. It's at least the ten seconds that have to be held,
// and time is up at three minutes.
pub type WinningTime = Int where 100 <= it <= 1800

pub table Medal | title: Str {
  gold          | "Gold"
  silver        | "Silver"
  bronze        | "Bronze"
}

fn Challenge.silver_seconds(self) -> Int { @gold_seconds + 30 }

pub fn Challenge.medal(self, time: WinningTime) -> Medal {
  claim (result is :gold) == (time <= @gold_seconds * 10)
  claim (result is :bronze) == (time > @gold_seconds * 10 + 300)

  if time <= @gold_seconds * 10 { return :gold }
  if time <= @silver_seconds() * 10 { :silver } else { :bronze }
}

// The medal above this one, and the most seconds that earn it.
pub fn Challenge.next_medal(self, medal: Medal) -> (Medal, Int)? {
  match medal {
    :gold => none
    :silver => (Medal.gold, @gold_seconds)
    :bronze => (Medal.silver, @silver_seconds())
  }
}

pub fn seconds_text(seconds: Int) -> Text { "{seconds / 60}:{(seconds % 60).zero_pad(2)}" }

pub fn tenths_text(tenths: Int) -> Text { "{seconds_text(tenths / 10)}.{tenths % 10}" }

expect [0, 599, 670, 1800].map(tenths => tenths_text(tenths))
  == ["0:00.0", "0:59.9", "1:07.0", "3:00.0"]

test "the gold time earns gold, and up to 30 seconds more earns silver" {
  (challenge, gold) = each(
    (Challenge.one, 550),
    (Challenge.two, 600),
    (Challenge.three, 750),
    (Challenge.four, 900),
    (Challenge.five, 1050),
  )

  expect [100, gold, gold + 1, gold + 300, gold + 301, 1800].map(time => challenge.medal(time))
    == [:gold, :gold, :silver, :silver, :bronze, :bronze]

  expect challenge.next_medal(:gold) is none
  expect challenge.next_medal(:silver) == (Medal.gold, gold / 10)
  expect challenge.next_medal(:bronze) == (Medal.silver, gold / 10 + 30)
}
