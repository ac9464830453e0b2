// What one more cart would do to a shop's evening, were the auction to end with it.
import ./market { Cents, Sale }
import ./order { Order }
import ./shop { Shop }

// The orders that the cart would make ready, and the ready ones that would then lose their stems.
pub data Trade { finished: List<Order>, displaced: List<Order> }

pub fn Trade.new(shop: Shop, sale: Sale) -> Trade {
  var stocked = copy shop
  stocked.receive(sale)

  var finished = List<Order>(), displaced = shop.ready()
  for order in stocked.ready() {
    if displaced.find(order) is some(at) { _ = displaced.remove(at) } else { finished.push(order) }
  }

  Trade { finished, displaced }
}

pub fn total_pay(orders: [Order]) -> Cents { orders.sum(order => order.pay) }

// Whether the cart would cost a ready order, and bring in no more than that pays.
pub fn Trade.is_poor(self) -> Bool {
  not @displaced.is_empty() and total_pay(@finished) <= total_pay(@displaced)
}
