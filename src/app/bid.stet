// The player's price, and the bid that can be left at it.
part of app

pub fn App.move_price(edit self, steps: Int) {
  claim @price == min(max(old @price + steps, 30), 180)

  @price = (@price + steps).clamp(lowest_price, opening_price)
  @act_on_bid()
}

// Leaves a bid on the cart that's for sale, or withdraws it.
pub fn App.toggle_bid(edit self) {
  if @game.lot_for_sale() is none { return }
  @has_bid = not @has_bid
  @act_on_bid()
}

// A bid presses Space for the player, so the game itself never hears of one that doesn't win. Call
// this after any change that could let it buy. A rival wins a tie, since it buys within the tick.
fn App.act_on_bid(edit self) {
  if @has_bid
      and @mode is :playing
      and @game.phase is :bidding(current)
      and current.price <= @price
      and @game.player.can_pay(current.cart, current.price) {
    @apply_move(:buy)
  }
}
