// Delivering an order early, by its number.
part of app

pub type Notice = delivered(Order) | short(Order)

// Delivers the order in this row of the book, if it can.
pub fn App.fill(edit self, row: Size) {
  // During the auction, a number delivers the order that it stood beside that morning, or nothing.
  spec before = old @game
  claim if before.phase is :morning | :rolling_in(_) | :bidding(_) | :settled(_) {
    if before.morning_book.get(row) is some(meant)
        and before.player.orders.has(meant)
        and before.player.can_fill(meant) {
      is_permutation(before.player.orders, @game.player.orders + [meant])
        and @game.player.takings == before.player.takings + meant.pay
    } else {
      identical(@game, before)
    }
  }

  order = @game.numbered_orders().get(row) else return
  position = @game.player.orders.find(order) else return
  if @game.player.can_fill(order) {
    @apply_move_then_bid(:fill(u8(position)))
    @notice = :delivered(order)
  } else {
    @notice = :short(order)
  }
}
