// Saving the season, coming back to it, and leaving.
part of app

pub fn App.to_save(self) -> Save {
  Save { seed: @game.seed, moves: @moves, beats: @beats, price: @price, has_bid: @has_bid }
}

// Offers to carry on with this save, or else to start a season with `new_seed`.
pub fn App.from_save(save: Save, new_seed: Int) -> App {
  claim not is_bid_due(result)

  game = replay(save.seed, save.moves)
  App {
    game,
    moves: save.moves,
    mode: :offering(new_seed),
    beats: save.beats,
    price: save.price,
    has_bid: save.has_bid and game.lot_for_sale() is not none,
    is_save_due: false,
  }
}

// `store` writes the save file. A failure is noted, and isn't tried again until a save is next due.
pub fn App.save(edit self, store: fn([u8]) fails io.Error) {
  @is_save_due = false
  @save_problem = none
  store(@to_save().to_file()) catch e { @save_problem = e }
}

// Saves, and says whether the player may now leave. If that fails, they're warned first.
pub fn App.try_to_leave(edit self, store: fn([u8]) fails io.Error) -> Bool {
  if @is_choosing() { return true }
  @save(store)
  if @save_problem is none or @mode is :warning { return true }
  @mode = :warning
  false
}

pub fn App.note_interrupt(edit self) { @is_interrupted = true }
