import ./market { Flower, Percent }
import ./order { Order }

// Plays the next cart, and jumps in if the clock gets down to `target`.
fn Game.play_cart(edit self, target: Percent?) {
  while @phase is not :bidding(_) { @advance() }
  while @phase is :bidding(current) {
    if current.price == target { @buy() } else { @tick() }
  }
}

test "a cart can't be bought before its clock starts, or twice" {
  var game = Game.new(1)
  game.advance()
  game.buy()
  expect game.phase is :rolling_in(_) and game.sales.is_empty()

  game.advance()
  game.tick()
  game.buy()
  game.buy()
  expect game.sales == [Sale { cart: game.carts[0], buyer: :you, price: 179 }]
}

test "the shops close after the last cart, and the next morning tops up their orders" {
  var game = Game.new(1)
  for _ in 0..10 { game.play_cart(180) }
  game.advance()
  :evening(evening) = game.phase else panic("the auction should be over")
  expect not evening.filled.is_empty()
    and game.player.takings == evening.filled.sum(order => order.pay)

  game.advance()
  expect game.today == 1 and game.phase is :morning and game.results.is_empty()
  expect game.player.orders.size == 4 and game.rivals.all(shop => shop.orders.size == 4)
}

test "the rivals can't tell what the player needs" (
  seed: Int,
  targets: [Percent?; 40],
  secret: u8,
) {
  // The two players do the same in public, but have different orders and fill them differently.
  var one = Game.new(seed), other = Game.new(seed)
  other.player = Shop.new()
  other.player.accept(Order { bouquet: :wedding, pay: 9000, due: Day(secret) })
  for target in targets {
    one.play_cart(target)
    other.play_cart(target)
    _ = other.fill(secret % 4)
    expect one.phase == other.phase and one.sales == other.sales
  }
}

test "every stem that left the hall is in its buyer's books" (seed: Int, targets: [Percent?; 40]) {
  var game = Game.new(seed)
  for target in targets { game.play_cart(target) }
  for seat, shop in [game.player] + game.rivals[..] {
    for flower in Flower.all {
      won = game.sales.filter(sale => sale.buyer.seat() == seat and sale.cart.flower == flower)
      bucket = shop.bucket(flower)
      expect won.sum(sale => sale.cart.stems) == bucket.stems.size + bucket.sold + bucket.wilted
    }
  }
}
