// These two let other modules' tests take shortcuts that no key does.
pub fn put_game(edit app: App, take game: Game) { app.begin(game) }

pub fn tick_unseen(edit app: App) { app.past.tick(edit app.game) }
