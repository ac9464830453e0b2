import ./game

pub fn playing(game: Game) -> App { App { game, mode: :playing } }

pub fn load(file: [u8], new_seed: Int = 0) -> App {
  App.from_save(Save.from_file(file) else panic("there's no whole save"), new_seed)
}

test "a cart stands for 44 beats before its clock starts, and for 36 after its sale" {
  var app = playing(Game.new(1))
  app.advance()
  for _ in 0..44 {
    expect app.game.phase is :rolling_in(_)
    app.beat()
  }

  expect app.game.phase is :bidding(current) and current.price == 180
  app.beat()
  if each(true, false) { app.buy() } else { app.let_go() }
  for _ in 0..36 {
    expect app.game.phase is :settled(_)
    app.let_go()  // A late N doesn't hold up the next cart.
    app.beat()
  }

  expect app.game.phase is :rolling_in(_)
}
