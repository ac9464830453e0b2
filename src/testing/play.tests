// A scripted player, for the tests of the game and of its screens.
import ../game { Game }
import ../market { Cart, Percent }

// Plays the next cart, and tries to jump in if the clock gets down to `target`.
pub fn play_cart(edit game: Game, target: Percent?) {
  while game.phase is not :bidding(_) { game.advance() }
  while game.phase is :bidding(current) {
    if current.price == target { game.buy() }
    game.tick()
  }
}

// `choose` gives the price at which to jump in for a cart.
pub fn play_week(edit game: Game, choose: fn(Game, Cart) -> Percent?) {
  if game.phase is :week_over { game.advance() }
  while game.phase is not :week_over {
    if game.phase is :season_over { panic("there are no more weeks") }
    match game.phase {
      :rolling_in(current) => play_cart(edit game, choose(game, current.cart))
      else => game.advance()
    }
  }
}

// Buys nothing, and stops as soon as `is_there` says so.
pub fn let_carts_go(edit game: Game, is_there: fn(Game) -> Bool) {
  while not is_there(game) {
    game.let_go()
    game.advance()
  }
}

// Pays `price` for the stems that are needed and nothing for the rest, and shuns a cart that wilts
// tonight.
pub fn by_value(game: Game, cart: Cart, price: Int) -> Percent? {
  if cart.days == 1 { return none }
  Percent.of(price * min(game.player.short_of(cart.flower), cart.stems) / cart.stems)
}
