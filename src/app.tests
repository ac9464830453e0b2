// Helpers for other tests. The App's own tests are in app/, by subject.

pub fn playing(game: Game) -> App { App { game, mode: :playing } }

pub fn load(file: [u8], new_seed: Int = 0) -> App {
  App.from_save(Save.from_file(file) else panic("there's no whole save"), new_seed)
}
