import ./shop { set_till }

const roses = Cart { flower: :rose, stems: 9, days: 2 }

// The order takes 9 roses and pays twice their usual price.
fn shop_wanting_roses() -> Shop {
  var shop = Shop.new()
  shop.accept(Order { bouquet: :apology, pay: 5400, due: 2 })
  shop
}

fn limit_after(rival: Rival, prices: [Percent]) -> LimitPrice? {
  sales = prices.map(price => Sale { cart: roses, buyer: :you, price })
  limit_for(rival, shop_wanting_roses(), roses, sales)?.price
}

test "a rival steps in just ahead of the player's habit" {
  expect limit_after(:vera, [140]) == 147
  expect limit_after(:piet, [140]) == 142
  expect limit_after(:noor, [140]) == 144
}

test "a rival dares to wait longer once it thinks that the player will" {
  rival = each(Rival.all)
  expect (limit_after(rival, [40]) else panic("no limit"))
    < (limit_after(rival, []) else panic("no limit"))
}

test "a rival gives up the race against a player who pays more than the cart is worth" {
  rival = each(Rival.all)
  expect limit_after(rival, [180]) == limit_after(rival, [])
}

test "a cart is worth less when part of it would be spare" {
  var shop = shop_wanting_roses()
  expect worth(shop, roses) == 180
  shop.receive(Sale { cart: Cart { ..roses, stems: 6 }, buyer: :rival(:vera), price: 100 })
  expect worth(shop, roses) == (3 * 180 + 6 * 15) / 9
}

test "a stem in stock counts toward one order, and the cart toward the rest" {
  var shop = shop_wanting_roses()
  shop.accept(Order { bouquet: :first_date, pay: 2600, due: 3 })  // 4 daisies and 3 roses
  shop.receive(Sale { cart: Cart { ..roses, stems: 6 }, buyer: :rival(:vera), price: 100 })
  expect worth(shop, roses) == (3 * 180 + 3 * 140 + 3 * 15) / 9
}

test "of two same-day orders, a cart counts first toward the one that came in first" {
  var shop = Shop.new()
  shop.accept(Order { bouquet: :first_date, pay: 2600, due: 2, arrival: 0 })  // 4 daisies, 3 roses
  shop.accept(Order { bouquet: :apology, pay: 5400, due: 2, arrival: 1 })
  expect worth(shop, roses) == (3 * 140 + 6 * 180) / 9
}

test "a cart that won't complete an order is worth less, most of all if it wilts tonight" {
  var shop = Shop.new()
  shop.accept(Order { bouquet: :wreath, pay: 6000, due: 2 })
  expect worth(shop, Cart { flower: :lily, stems: 6, days: 2 }) == 140
  expect worth(shop, Cart { flower: :lily, stems: 6, days: 1 }) == 80
}

test "a rival sits out a cart that it has no order for" {
  expect limit_for(each(Rival.all), shop_wanting_roses(), Cart { ..roses, flower: :iris }, [])
    is none
}

test "a rival doesn't race the player if its lead would take it to the opening price" {
  (rival, highest) = each((Rival.vera, 172), (Rival.piet, 177), (Rival.noor, 175))
  expect limit_after(rival, [Percent(highest)]) == 179
  expect limit_after(rival, [Percent(highest + 1)]) == limit_after(rival, [])
}

test "a rival whose limit would be under the lowest price sits the cart out" {
  var shop = Shop.new()
  shop.accept(Order { bouquet: :first_date, pay: 2600, due: 3 })  // 4 daisies and 3 roses
  cart = Cart { ..roses, stems: 12 }
  expect worth(shop, cart) == 46
  expect Rival.all.map(rival => limit_for(rival, shop, cart, [])?.price) == [30, none, none]
}

test "a rival lowers its limit to what its till can pay, and then doesn't gloat" {
  (till, price) = each((43_20, 90), (43_19, 89), (30_00, 62), (14_40, 30), (14_39, none), (0, none))

  // Vera expects the player at 83%, so her limit would be 90%.
  lilies = Cart { flower: :lily, stems: 12, days: 2 }
  var shop = Shop.new()
  shop.accept(Order { bouquet: :wreath, pay: 6000, due: 2 })
  shop.accept(Order { bouquet: :wedding, pay: 8400, due: 2 })
  set_till(edit shop, till)
  limit = limit_for(:vera, shop, lilies, [Sale { cart: lilies, buyer: :you, price: 83 }])
  expect limit.map(offer => Int(offer.price)) == price
  if limit is some(offer) { expect offer.is_aimed == (price == 90) }
}
