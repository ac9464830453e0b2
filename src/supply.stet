// The carts and orders that each morning brings. Each morning's carts, and each shop's orders, have
// a random stream of their own, so nothing that one florist does can change another's luck.
import random
import ./market { Buyer, Cart, Days, Flower, Stems }
import ./order { Bouquet, Day, Order }

pub const carts_per_morning = 10
pub const orders_per_shop = 3

// The growers have one stream a day, and so does each of the four shops.
const streams_per_day = 5

// Every flower comes up at least once.
pub fn carts(seed: Int, today: Day) -> List<Cart> {
  var rng = random.stream(seed, today * streams_per_day), flowers = copy Flower.all[..]
  while flowers.size < carts_per_morning { flowers.push(Flower.all[rng.below(Flower.all.size)]) }
  rng.shuffle(edit flowers)
  flowers.map(flower => Cart {
    flower,
    stems: Stems(rng.between(5, 12)),
    days: Days(flower.life - rng.below(3)),
  })
}

// The new orders for a shop that has these open. No shop has two for the same bouquet.
pub fn orders(seed: Int, today: Day, buyer: Buyer, open: [Order]) -> List<Order> {
  var rng = random.stream(seed, today * streams_per_day + 1 + buyer.seat())
  wanted = Bouquet.all.filter(bouquet => open.all(order => order.bouquet != bouquet))
  bouquets = rng.sample(wanted, orders_per_shop - open.size)
  List.filled_by(bouquets.size, at => Order {
    bouquet: bouquets[at],
    pay: bouquets[at].usual_dollars() * rng.between(170, 220) / 100 * 100,
    due: today + rng.between(1, 3),
    arrival: today * orders_per_shop + at,
  })
}

test "every morning has ten carts, with every flower among them" (seed: Int, today: u16) {
  morning = carts(seed, Day(today))
  expect morning.size == 10 and Flower.all.all(flower => morning.any(cart => cart.flower == flower))
}

test "new orders fill the book, pay more than their stems usually cost, and aren't due today" (
  seed: Int,
  today: u16,
  buyer: Buyer,
) {
  kept = orders(seed, Day(today), buyer, [])[..1]
  book = kept + orders(seed, Day(today), buyer, kept)
  expect Set.of(book.map(order => order.bouquet)).size == 3 and book.size == 3
  expect book.all(order => order.pay > order.bouquet.usual_dollars() * 100 and order.due > today)
}

test "an order that comes in later has a higher arrival" (seed: Int, today: u16, buyer: Buyer) {
  dealt = orders(seed, Day(today), buyer, []) + orders(seed, Day(today) + 1, buyer, [])
  expect every at in 1..dealt.size { dealt[at - 1].arrival < dealt[at].arrival }
}

test "a cart has 5 to 12 stems, which are at most two days old" {
  dealt = List.filled_by(100, day => carts(1, Day(day))).flat_map(morning => morning)
  expect Set.of(dealt.map(cart => Int(cart.stems))) == Set.of([5, 6, 7, 8, 9, 10, 11, 12])
  expect Set.of(dealt.map(cart => cart.flower.life - cart.days)) == Set.of([0, 1, 2])
}

test "an order pays 170% to 220%, rounded down to a dollar, and is due within three days" (
  seed: Int,
  today: u16,
  buyer: Buyer,
) {
  for order in orders(seed, Day(today), buyer, []) {
    usual = order.bouquet.usual_dollars()
    expect usual * 170 - 100 < order.pay <= usual * 220 and order.pay % 100 == 0
    expect 1 <= order.due - today <= 3
  }
}

test "each seed, morning and shop has a deal of its own" {
  expect carts(1, 0) != carts(2, 0) and carts(1, 0) != carts(1, 1)
  expect orders(1, 0, :you, []) != orders(2, 0, :you, [])
  expect Set.of(market.buyers.map(buyer => orders(1, 0, buyer, []))).size == 4
}
