// What the top line says. Free play has one coach, and challenges have another.
import ./challenge_coach
import ./free_coach
import ./game { Game }
import ./situation { Headline }

pub fn headline(game: Game) -> Headline {
  match game.attempt {
    some(attempt) => challenge_coach.headline(game, attempt)
    none => free_coach.headline(game)
  }
}

// The words after the headline, which say what to try next.
pub fn advice(game: Game) -> Text {
  words = match game.attempt {
    some(attempt) => challenge_coach.advice(game, attempt)
    none => free_coach.advice(game)
  }

  if game.is_paused { "PAUSED. {words}" } else { words }
}
