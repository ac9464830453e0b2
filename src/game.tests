import ./market { Flower, Percent }
import ./order { Order }
import ./shop { set_till }
import ./testing/play { by_value, play_cart, play_week }

pub fn set_till_of(edit game: Game, buyer: Buyer, till: Int) {
  match buyer {
    :you => set_till(edit game.player, till)
    :rival(who) => set_till(edit game.rivals[Int(who)], till)
  }
}

// A Game has no `==`, since its shops keep histories for the proofs.
pub fn is_same(one: Game, other: Game) -> Bool {
  (one.seed, one.today, one.phase) == (other.seed, other.today, other.phase)
    and (one.sales, one.carts, one.results) == (other.sales, other.carts, other.results)
    and (one.weeks_won, one.morning_book) == (other.weeks_won, other.morning_book)
    and buyers.all(buyer => one.shop(buyer).out_in == other.shop(buyer).out_in)
    and one.sales_this_week() == other.sales_this_week()
    and buyers.all(
      buyer => one.this_week(buyer) == other.this_week(buyer)
        and totals(one.shop(buyer)) == totals(other.shop(buyer))
        and one.shop(buyer).till == other.shop(buyer).till
        and one.shop(buyer).orders == other.shop(buyer).orders
        and one.shop(buyer).buckets == other.shop(buyer).buckets
    )
}

// A game whose player can't run out of money, for tests that are about something else.
pub fn rich_game(seed: Int) -> Game {
  var game = Game.new(seed)
  set_till_of(edit game, :you, 5_000_00)
  game
}

// A game whose first cart, of 9 tulips, is rolling in with these limits.
pub fn with_limits(limits: List<Limit>) -> Game {
  var game = Game.new(1)
  game.phase = :rolling_in(Lot.new(game.carts[0], limits))
  game
}

// The first morning of a game in which the player has this shop, and only these carts come up.
pub fn with_shop(shop: Shop, carts: List<Cart>) -> Game {
  var game = Game.new(1)
  game.player = shop
  game.morning_book = shop.orders
  game.carts = carts
  game
}

// The evening that would follow if the cart in the hall, and the rest, were never sold.
pub fn evening_without_cart(take game: Game) -> Game {
  game.carts.truncate(game.results.size)
  game.phase = :morning
  game.advance()
  game
}

test "a cart can't be bought before its clock starts, or twice" {
  var game = Game.new(1)
  game.advance()
  game.buy()
  expect game.phase is :rolling_in(_) and game.sales.is_empty()

  game.advance()
  game.tick()
  game.buy()
  game.buy()
  expect game.sales == [Sale { cart: game.carts[0], buyer: :you, price: 179 }]
}

test "the last cent can be spent, and a press that's a cent short changes nothing" {
  // The first cart's 9 tulips cost $32.40 at the opening price.
  var game = Game.new(1)
  till = each(32_40, 32_39)
  set_till_of(edit game, :you, till)
  game.advance()
  game.advance()
  before = copy game
  game.buy()
  if till == 32_40 {
    expect game.player.till == 0 and game.sales.size == 1
  } else {
    expect is_same(game, before)
  }
}

test "equal limits go to Vera, then Piet, then Noor" {
  (absent, winner) =
    each((Rival.noor, Rival.vera), (Rival.piet, Rival.vera), (Rival.vera, Rival.piet))

  // With these orders, each rival's temper leads it to a limit of 80.
  var game = Game.new(1)
  game.carts[0] = Cart { flower: :rose, stems: 9, days: 2 }
  for (who, pay) in [(Rival.vera, 3672), (Rival.piet, 4320), (Rival.noor, 3915)] {
    game.rivals[Int(who)] = Shop.new()
    if who != absent {
      game.rivals[Int(who)].accept(Order { bouquet: :apology, pay, due: 1 })
    }
  }

  play_cart(edit game, none)
  :settled(ended) = game.phase else panic("the cart should be sold")
  expect ended.limits.map(limit => limit.price) == [80, 80] and ended.state == :sold(:rival(winner))
}

test "the shops close after the last cart, and the next morning tops up their orders" {
  var game = rich_game(1)
  for _ in 0..10 { play_cart(edit game, 180) }
  game.advance()
  :evening(evening) = game.phase else panic("the auction should be over")
  expect not evening.filled.is_empty()
    and game.player.takings == evening.filled.sum(order => order.pay)

  game.advance()
  expect game.today == 1 and game.phase is :morning and game.results.is_empty()
  expect game.player.orders.size == 3 and game.rivals.all(shop => shop.orders.size == 3)
}

test "the rivals can't tell what the player needs" (
  seed: Int,
  targets: [Percent?; 70],
  secret: u8,
) {
  // The two players do the same in public, but have different orders and fill them differently.
  // They play into a second week, since one of them may have won the first.
  var one = rich_game(seed), other = Game.new(seed)
  other.player = Shop.new()
  set_till_of(edit other, :you, 4_000_00)
  other.player.accept(Order { bouquet: :wedding, pay: 9000, due: Day(secret) })
  for target in targets {
    play_cart(edit one, target)
    play_cart(edit other, target)
    _ = other.fill(secret % 4)
    expect one.phase == other.phase and one.sales == other.sales
  }
}

test "every stem that left the hall is in its buyer's books" (seed: Int, targets: [Percent?; 40]) {
  var game = Game.new(seed)
  for target in targets { play_cart(edit game, target) }
  for seat, shop in [game.player] + game.rivals[..] {
    for flower in Flower.all {
      won = game.sales.filter(sale => sale.buyer.seat() == seat and sale.cart.flower == flower)
      bucket = shop.bucket(flower)
      expect won.sum(sale => sale.cart.stems) == bucket.stems.size + bucket.sold + bucket.wilted
    }
  }
}

// Buys a cart at this price if at least half of it is needed.
fn if_needed(game: Game, cart: Cart, price: Percent) -> Percent? {
  if game.player.short_of(cart.flower) * 2 >= cart.stems { price } else { none }
}

test "each week's accounts cover just its own five mornings" {
  var game = rich_game(each(1..4)), profit = 0, held = 0, wins = 0
  for week in 1..=3 {
    sales_before = game.sales.size
    play_week(edit game, (now, cart) => if_needed(now, cart, 105))
    expect game.week() == week and game.weekday() == "Friday" and game.today == week * 5 - 1
    expect game.sales_this_week() == game.sales[sales_before..]

    books = game.this_week(:you)
    mine = game.sales[sales_before..].filter(sale => sale.buyer is :you)
    expect books.spent == mine.sum(sale => sale.cart.stems * sale.cart.flower.dollars * sale.price)
    expect books.bought == mine.sum(sale => sale.cart.stems) and books.carried_in == held
    expect books.carried_in + books.bought == books.held + books.sold + books.wilted
    if buyers[1..].all(
      other => game.was_out(other) or game.this_week(other).profit() < books.profit()
    ) {
      wins += 1
    }

    profit += books.profit()
    held = books.held
  }

  expect profit == game.player.takings - game.player.spent and game.weeks_won == wins
}

// Sells the buyer 9 roses for $8.10, and gives it an order for them.
fn Game.set_up_sale(edit self, buyer: Buyer, pay: Int) {
  sale = Sale { cart: Cart { flower: :rose, stems: 9, days: 1 }, buyer, price: 30 }
  @sales.push(sale)
  edit shop = match buyer {
    :you => @player
    :rival(who) => @rivals[Int(who)]
  }

  shop.receive(sale)
  shop.accept(Order { bouquet: :apology, pay, due: 0 })
}

test "a week is won by a cent more than the best rival made, and a tie isn't a win" {
  (pay, wins) = each((4999, 0), (5000, 0), (5001, 1))
  var game = Game.new(1)
  game.set_up_sale(:you, pay)
  game.set_up_sale(:rival(each(Rival.all)), 5000)
  pass_idle_week(edit game)
  expect game.this_week(:you).profit() == pay - 810
  expect game.weeks_won == wins and game.has_won_week() == (wins == 1)
}

// Plays from a morning or a report to the next report, with nothing for sale.
pub fn pass_idle_week(edit game: Game) {
  if game.phase is :week_over { game.advance() }
  while game.phase is not :week_over {
    game.carts = []
    game.advance()
  }
}

test "the rent can be paid with the last cent, and a florist who's a cent short pays nothing" {
  (till, left, rent, out_in) = each((40_00, 0, 40_00, none), (39_99, 39_99, 0, 1))
  buyer = each(buyers)
  var game = Game.new(1)
  set_till_of(edit game, buyer, till)
  pass_idle_week(edit game)
  expect game.shop(buyer).till == left and game.shop(buyer).out_in == out_in
  expect game.this_week(buyer).rent == rent and game.this_week(buyer).profit() == 0
}

test "a rival that's out has to be beaten that week, but not in a later one" {
  // The player makes nothing, which beats neither an idle rival nor one that's about to go out.
  var game = rich_game(1)
  for who in Rival.all { set_till_of(edit game, :rival(who), 0) }
  pass_idle_week(edit game)
  expect game.weeks_won == 0
  for week, rent in [60_00, 80_00, 100_00] {
    play_week(edit game, (_, _) => none)
    expect game.weeks_won == week + 1 and game.this_week(:you).rent == rent
    expect game.sales.is_empty() and game.rivals.all(shop => shop.orders.is_empty())
  }
}

test "a week with a loss is won once all three rivals are out" {
  var game = Game.new(1)
  for who in Rival.all { set_till_of(edit game, :rival(who), 0) }
  pass_idle_week(edit game)
  play_cart(edit game, 30)
  play_week(edit game, (_, _) => none)
  expect game.this_week(:you).profit() < 0 and game.weeks_won == 1
}

// The profit and the wins over the first weeks of 20 seasons. A player who goes out stops there.
fn record(is_rich: Bool, weeks: Int, choose: fn(Game, Cart) -> Percent?) -> (Int, Int) {
  var profit = 0, wins = 0
  for seed in 0..20 {
    var game = if is_rich { rich_game(seed) } else { Game.new(seed) }
    for _ in 0..weeks {
      if game.player.is_in_business() { play_week(edit game, choose) }
    }

    profit += totals(game.player).profit()
    wins += game.weeks_won
  }

  (profit, wins)
}

test "it pays to be neither hasty nor greedy, and the rivals can be beaten but not always" {
  // Whole seasons on the real $100 and rent, and then three weeks with a till that can't run out.
  (is_rich, weeks) = each((false, 4), (true, 3))
  (careful, wins) = record(is_rich, weeks, (game, cart) => by_value(game, cart, 120))
  (hasty, _) = record(is_rich, weeks, (game, cart) => if_needed(game, cart, 175))
  (greedy, _) = record(is_rich, weeks, (game, cart) => by_value(game, cart, 50))
  expect hasty < 0 < careful and greedy * 2 < careful
  expect 2 * weeks <= wins <= 15 * weeks  // From a tenth of the weeks to three quarters.
}
