// The game doesn't call these functions. They state rules about several calls, for the prover.
part of app

// This saves and loads, so that its claim is about the real file's bytes. They give back the very
// same game, in which the same keys then do the same things.
pub fn comes_back(app: App, new_seed: Int) -> App? {
  claim result is some(back) and identical(back.game, app.game) and back.beats == app.beats
  claim result is some(back) and back.price == app.price and back.has_bid == app.has_bid

  save = app.to_save()
  file = save.to_file()
  proof reads_back(save)
  App.from_save(try Save.from_file(file), new_seed)
}

// All that a key or the timer can do while a cart is in the hall.
pub type Action =
  | beat
  | advance
  | buy
  | let_go
  | deliver(Size)
  | move_price(Int)
  | toggle_bid
  | set_mode(Mode)

fn after_action(take app: App, action: Action) -> App {
  match action {
    :beat => app.beat()
    :advance => app.advance()
    :buy => app.buy()
    :let_go => app.let_go()
    :deliver(number) => app.deliver(number)
    :move_price(steps) => app.move_price(steps)
    :toggle_bid => app.toggle_bid()
    :set_mode(mode) => app.set_mode(mode)
  }

  app
}

// A second player, with no bid and any price, does the same as the first, and then presses Space if
// the first one's bid is due. Nothing else tells them apart.
pub fn bid_acts_as_space(app: App, action: Action, other_price: Percent) -> ProofOnly<Bool> {
  proved require not is_bid_due(app)
  claim result

  bidder = after_action(app, action)
  var by_hand = App { ..app, price: other_price, has_bid: false }, is_bid_left = app.has_bid
  if action is :toggle_bid {
    is_bid_left = not is_bid_left and app.game.phase is :rolling_in(_) | :bidding(_)
  } else {
    by_hand = after_action(by_hand, action)
  }

  if is_bid_left
      and by_hand.mode is :playing
      and by_hand.game.phase is :bidding(shown)
      and shown.price <= bidder.price
      and shown.cart.cost(shown.price) <= by_hand.game.player.till {
    by_hand.buy()
  }

  has_bid = is_bid_left and by_hand.game.phase is :rolling_in(_) | :bidding(_)
  proof_only(identical(bidder, App { ..by_hand, price: bidder.price, has_bid }))
}
