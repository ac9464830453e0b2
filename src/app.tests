import ./game { rich_game }
import ./play { play_cart }

pub fn playing(game: Game) -> App { App { game, mode: :playing } }

test "a cart stands for 44 beats before its clock starts, and for 36 after its sale" {
  var app = playing(Game.new(1))
  app.advance()
  for _ in 0..44 {
    expect app.game.phase is :rolling_in(_)
    app.beat()
  }

  expect app.game.phase is :bidding(current) and current.price == 180
  app.beat()
  if each(true, false) { app.buy() } else { app.let_go() }
  for _ in 0..36 {
    expect app.game.phase is :settled(_)
    app.let_go()  // A late N doesn't hold up the next cart.
    app.beat()
  }

  expect app.game.phase is :rolling_in(_)
}

test "the order that's chosen is the one delivered, and the farewell gives the profit" {
  // These ten carts have the stems for any of the three orders.
  var game = rich_game(1)
  for _ in 0..10 { play_cart(edit game, 180) }
  position = each(0..3)
  chosen = game.player.orders[position]
  var app = playing(game)
  app.fill(position)
  expect app.game.player.orders == game.player.orders.filter(order => order != chosen)

  cost = game.carts.sum(cart => cart.stems * cart.flower.dollars * 180)
  expect app.farewell().contains("Profit in all: {money(chosen.pay - cost)}.")
}
