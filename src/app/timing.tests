import ../game { Game }
import ../testing/player { Player }

test "a cart stands for 44 beats before its clock starts, and for 36 after its sale" {
  var app = playing(Game.new(1))
  app.advance()
  for _ in 0..44 {
    expect app.game.phase is :rolling_in(_)
    app.beat()
  }

  expect app.game.phase is :bidding(current) and current.price == 180
  app.beat()
  if each(true, false) { app.buy() } else { app.let_go() }
  for _ in 0..36 {
    expect app.game.phase is :settled(_)
    app.let_go()  // A late N doesn't hold up the next cart.
    app.beat()
  }

  expect app.game.phase is :rolling_in(_)
}

test "a cart that's let go as it rolls in still stands for 36 beats" {
  var app = playing(Game.new(1))
  app.advance()
  for _ in 0..20 { app.beat() }
  app.let_go()
  for _ in 0..36 {
    expect app.game.phase is :settled(_)
    app.beat()
  }

  expect app.game.phase is :rolling_in(_)
}

test "the price falls one step in 50 ms, however many keys are pressed" {
  var player = Player()
  player.wait_for_clock()
  for elapsed in 10..=500 by 10 {
    player.session.advance(10ms)
    player.press("x1")
    expect player.app.game.lot()?.price == 180 - elapsed / 50
  }
}

test "nothing moves or can be bought during a pause or the help" {
  var player = Player()
  player.wait_for_clock()
  player.press(each("p", "q", "h"))
  player.wait(200)
  player.press(" n")
  expect player.app.game.lot()?.price == 180 and player.app.game.results.is_empty()
  expect not player.session.has_quit()

  player.press("\r")
  player.wait(5)
  expect player.app.game.lot()?.price == 175
}

test "the clock stops while the window is too small" {
  var player = Player()
  player.wait_for_clock()
  player.session.resize(each((79, 24), (80, 23)))
  player.look()
  player.wait(200)
  player.press(" ")
  expect player.screen.contains("at least 80 by 24") and player.app.game.results.is_empty()

  player.session.resize((120, 40))
  player.look()
  expect player.screen.contains("180% of usual")
}
