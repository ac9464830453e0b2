// What one more cart would do to a shop's evening, were the auction to end with it.
import ./game { Game }
import ./market { Cents, Sale }
import ./order { Order }
import ./shop { Shop }

// The orders that the cart would make ready, and the ready ones that would then lose their stems.
pub data Trade { finished: List<Order>, displaced: List<Order> }

pub fn Trade.new(shop: Shop, sale: Sale) -> Trade {
  // These are the orders that become ready, and those that stop, and no others.
  claim is_permutation(shop.ready() + result.finished, shop.after(sale).ready() + result.displaced)

  claim result.finished.all(order => not result.displaced.has(order))
  claim result.finished.sum(order => order.pay) - result.displaced.sum(order => order.pay)
    == shop.after(sale).ready().sum(order => order.pay) - shop.ready().sum(order => order.pay)

  ready = shop.after(sale).ready()
  var finished = List<Order>(), displaced = shop.ready()
  for done, order in ready {
    invariant is_permutation(shop.ready() + finished, ready[..done] + displaced)

    if displaced.find(order) is some(at) { _ = displaced.remove(at) } else { finished.push(order) }
  }

  Trade { finished, displaced }
}

pub fn total_pay(orders: [Order]) -> Cents { orders.sum(order => order.pay) }

// Whether the cart would cost a ready order, and bring in no more than that pays.
pub fn Trade.is_poor(self) -> Bool {
  not @displaced.is_empty() and total_pay(@finished) <= total_pay(@displaced)
}

// Nothing calls this. It plays the evening with and without the cart on the clock, so that its
// claim is about the real purchase and the real closing.
pub fn matches_takings(game: Game) -> Bool {
  claim result

  :bidding(current) = game.phase else return true
  sale = Sale { cart: current.cart, buyer: :you, price: current.price }
  trade = Trade(game.player, sale)
  var bought = copy game
  bought.buy()

  // A cart that the till can't pay for is judged as if it could.
  var with_cart = if game.player.can_pay(sale.cart, sale.price) {
    copy bought.player
  } else {
    game.player.after(sale)
  }

  var without = copy game.player
  prove identical(with_cart, game.player.after(sale))
  _ = with_cart.close(game.today)
  _ = without.close(game.today)
  prove with_cart.takings
    == game.player.takings + game.player.after(sale).ready().sum(order => order.pay)
  prove without.takings == game.player.takings + game.player.ready().sum(order => order.pay)
  total_pay(trade.finished) - total_pay(trade.displaced) == with_cart.takings - without.takings
}
