// How a rival sets its limit. It's given its own shop, the cart and the public sales, and nothing
// else: not the player's shop, the other limits or the clock.
import ./belief { belief }
import ./lot { Limit, LimitPrice }
import ./market { Cart, Flower, Percent, Rival, Sale, lowest_price, opening_price }
import ./order { Order }
import ./shop { Shop }

// `usual` and `patient` are percentages of what a cart is worth to the rival. It goes down to the
// patient one only if it thinks that the player will wait. `edge` is how many steps of the clock it
// likes to be ahead of the player.
data Temper { usual: Int, patient: Int, edge: Int }

table temper(rival: Rival) -> Temper {
  :vera => Temper { usual: 66, patient: 46, edge: 7 }
  :piet => Temper { usual: 56, patient: 40, edge: 2 }
  :noor => Temper { usual: 62, patient: 44, edge: 4 }
}

// What one more stem for this order is worth, as a percentage of its usual price. That's most of
// what the order pays for it, and less while other flowers are still to be found.
fn stem_worth(shop: Shop, order: Order, cart: Cart) -> Int {
  completes =
    Flower.all.all(other => other == cart.flower or order.bouquet.takes(other) <= shop.held(other))
  confidence = if completes { 90 } else if cart.days > 1 { 70 } else { 40 }
  order.pay / order.bouquet.usual_dollars() * confidence / 100
}

// The most that the whole cart is worth to this shop, as a price on the clock.
fn worth(shop: Shop, cart: Cart) -> Int {
  var in_stock: Int = shop.held(cart.flower), on_cart: Int = cart.stems, total = 0

  // Unlike closing, a rival takes no account of pay when it shares out stems within a day.
  for order in shop.orders.sorted_by(open => (open.due, open.arrival)) {
    from_stock = min(order.bouquet.takes(cart.flower), in_stock)
    from_cart = min(order.bouquet.takes(cart.flower) - from_stock, on_cart)
    in_stock -= from_stock
    on_cart -= from_cart
    total += from_cart * stem_worth(shop, order, cart)
  }

  // Spare stems may suit a new order, if they last.
  (total + on_cart * (cart.days - 1) * 15) / cart.stems
}

// Steps in just ahead of where it expects the player, if the cart is worth that much to it.
fn choose_limit(rival: Rival, value: Int, expected: Percent?) -> Limit? {
  // A rival never pays more than a cart is worth to it, however wildly the player buys.
  claim if result is some(limit) { limit.rival == rival and limit.price <= value }

  Temper { usual, patient, edge } = temper(rival)
  ceiling = min(value, opening_price - 1)
  if ceiling < lowest_price { return none }

  if expected is some(price) and price + edge <= ceiling {
    bargain = ceiling * patient / 100
    return Limit { rival, price: max(price + edge, bargain), is_aimed: price + edge >= bargain }
  }

  Limit { rival, price: try LimitPrice.of(ceiling * usual / 100) }
}

// How many steps a rival should be ahead of the player. This checks the `edge` in its temper.
spec fn lead(rival: Rival) -> Int {
  match rival {
    :vera => 7
    :piet => 2
    :noor => 4
  }
}

// The limit that the rival would set if money were no object, or none if it would sit this cart
// out.
pub fn ideal_limit(rival: Rival, shop: Shop, cart: Cart, sales: [Sale]) -> Limit? {
  claim if result is some(limit) { limit.rival == rival }

  // A rival never buys just to spite the player.
  claim if shop.short_of(cart.flower) == 0 { result is none }
  claim if result is some(limit) { limit.price <= worth(shop, cart) }

  // It sets a limit for a flower that it's short of, unless the cart is worth little to it.
  claim if shop.short_of(cart.flower) > 0 and worth(shop, cart) >= 54 { result is not none }

  // It gets ahead of where it believes that the player will jump in, if the cart is worth it.
  claim if shop.short_of(cart.flower) > 0
      and belief(rival, cart.flower, sales) is some(price)
      and price + lead(rival) <= min(worth(shop, cart), opening_price - 1) {
    result is some(limit) and limit.price >= price + lead(rival)
  }

  // A limit counts as aimed just when that belief is what set it.
  claim if result is some(limit) {
    limit.is_aimed
      == (belief(rival, cart.flower, sales) is some(price) and limit.price == price + lead(rival))
  }

  if shop.short_of(cart.flower) == 0 { return none }
  choose_limit(rival, worth(shop, cart), belief(rival, cart.flower, sales))
}

// Returns none if the rival sits this cart out.
pub fn limit_for(rival: Rival, shop: Shop, cart: Cart, sales: [Sale]) -> Limit? {
  // A rival's limit is never more than it can pay.
  claim if result is some(limit) { limit.rival == rival and cart.cost(limit.price) <= shop.till }

  // One that's out sets none. Any other lowers its limit only if it has to, and no further, and
  // then it has nothing to gloat over.
  claim match ideal_limit(rival, shop, cart, sales) {
    none => result is none
    some(_) if shop.out_in is not none => result is none
    some(ideal) if cart.cost(ideal.price) <= shop.till => result == ideal
    some(_) if cart.cost(lowest_price) > shop.till => result is none
    some(ideal) => result is some(limit)
      and limit.price < ideal.price
      and cart.cost(limit.price + 1) > shop.till
      and not limit.is_aimed
  }

  if not shop.is_in_business() { return none }
  ideal = try ideal_limit(rival, shop, cart, sales)
  highest = try cart.highest_price(shop.till)
  if ideal.price <= highest { ideal } else { Limit { rival, price: LimitPrice(highest) } }
}
