// Delivering an order early. An order's *number* is the one that the player sees and types, from 1.
// Its *position* is its place among the orders that are still open, from 0, which is what the game
// and its saved moves go by. A delivery shifts the positions, but not the numbers.
part of app

pub type Notice = delivered(Order) | short(Order)

// Delivers the order that has this number, if it can.
pub fn App.deliver(edit self, number: Size) {
  // During the auction, a number delivers the order that it stood beside that morning, or nothing.
  spec before = old @game
  claim if before.phase is :morning | :rolling_in(_) | :bidding(_) | :settled(_) {
    if before.morning_book.get(number - 1) is some(meant)
        and before.player.orders.has(meant)
        and before.player.can_fill(meant) {
      is_permutation(before.player.orders, @game.player.orders + [meant])
        and @game.player.takings == before.player.takings + meant.pay
    } else {
      identical(@game, before)
    }
  }

  order = @game.numbered_orders().get(number - 1) else return
  position = @game.player.orders.find(order) else return
  if @game.player.can_fill(order) {
    @apply_move_then_bid(:fill(u8(position)))
    @notice = :delivered(order)
  } else {
    @notice = :short(order)
  }
}
