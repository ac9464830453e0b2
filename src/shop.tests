import ./market { Days, Stems }
import ./order { Bouquet }

const date = Order { bouquet: :first_date, pay: 2600, due: 1 }  // 4 daisies and 3 roses
const apology = Order { bouquet: :apology, pay: 5000, due: 0 }  // 9 roses

fn Shop.stock(edit self, flower: Flower, stems: Stems, days: Days) {
  @receive(Sale { cart: Cart { flower, stems, days }, buyer: :you, price: 100 })
}

test "an order that's one stem short pays nothing, and takes nothing" {
  var shop = Shop.new()
  shop.accept(date)
  shop.stock(:daisy, 4, 3)
  shop.stock(:rose, 2, 3)
  expect not shop.fill(0) and shop.takings == 0 and shop.held(:daisy) == 4
  expect shop.short_of(:rose) == 1 and shop.short_of(:daisy) == 0

  shop.stock(:rose, 5, 3)
  expect shop.fill(0) and shop.takings == 2600 and shop.spent == 2500
  expect shop.orders.is_empty() and shop.held(:daisy) == 0 and shop.held(:rose) == 4
}

test "stems on their last day still fill an order on its last day" {
  var shop = Shop.new()
  shop.accept(apology)
  shop.stock(:rose, 10, 1)
  expect shop.close(0) == Evening { filled: [apology], missed: [], wilted: [(:rose, 1)] }
}

test "when two orders want the same stems, the one that's due sooner gets them" {
  var shop = Shop.new()
  shop.accept(date)
  shop.accept(apology)
  shop.stock(:daisy, 4, 3)
  shop.stock(:rose, 9, 3)
  expect shop.close(0) == Evening { filled: [apology], missed: [], wilted: [] }
  expect shop.close(1) == Evening { filled: [], missed: [date], wilted: [] }
  expect shop.takings == 5000 and shop.filled == 1 and shop.missed == 1
}

test "of two orders that are due on the same day, the dearer gets the stems, or else the older" {
  (date_pay, is_date_older, date_wins) =
    each((4999, true, false), (5001, false, true), (5000, true, true), (5000, false, false))

  same_day = Order { ..date, pay: date_pay, due: 0 }
  var shop = Shop.new()
  for order in if is_date_older { [same_day, apology] } else { [apology, same_day] } {
    shop.accept(order)
  }

  shop.stock(:daisy, 4, 3)
  shop.stock(:rose, 9, 3)
  (winner, loser) = if date_wins { (same_day, apology) } else { (apology, same_day) }
  expect shop.orders == [winner, loser]
  expect shop.close(0) == Evening { filled: [winner], missed: [loser], wilted: [] }
}

test "one dear order beats two that together pay more, unless one of them is delivered early" {
  cheap = Order { ..date, due: 0 }
  middling = Order { bouquet: :anniversary, pay: 4900, due: 0 }  // 3 tulips, 5 roses and 2 lilies
  var shop = Shop.new()
  for order in [cheap, middling, apology] { shop.accept(order) }
  for flower in Flower.all { shop.stock(flower, 9, 3) }
  if each(false, true) {
    expect shop.fill(2) and shop.close(0).filled == [middling]
  } else {
    expect shop.close(0).filled == [apology]
  }
}

test "an order that can't be filled doesn't hold up a later one" {
  var shop = Shop.new()
  shop.accept(apology)
  shop.accept(date)
  shop.stock(:daisy, 4, 3)
  shop.stock(:rose, 8, 3)
  expect shop.close(0) == Evening { filled: [date], missed: [apology], wilted: [] }
}

test "every order is filled, missed or still open" (
  days: List<(List<Cart>, List<(Bouquet, Days)>)>,
) {
  var shop = Shop.new(), accepted = 0
  for today, (carts, orders) in days {
    for cart in carts { shop.stock(cart.flower, cart.stems, cart.days) }
    for (bouquet, wait) in orders {
      shop.accept(Order { bouquet, pay: 100, due: today + wait - 1 })
    }

    accepted += orders.size
    evening = shop.close(today)
    expect accepted == shop.filled + shop.missed + shop.orders.size
    expect evening.missed.all(order => order.due == today)
    expect shop.orders.all(order => order.due > today and not shop.can_fill(order))
  }
}

// Puts this much in the till, and leaves the other figures alone.
pub fn set_till(edit shop: Shop, till: Cents) { shop.till = till }
