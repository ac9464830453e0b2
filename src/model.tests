// A plain version of the rules in README.md and NOTES.md, played beside the real game. Its stems
// have a last day and don't age, and it shares none of the real bookkeeping, so one slip can't be
// in both. It does use the real deal, and asks the real rivals what their limits would be with
// endless money.
import random
import ./accounts { Accounts }
import ./app { playing }
import ./game { Game, set_till_of }
import ./market { Cart, Flower, Percent, Rival, Sale, buyers }
import ./order { Day, Order }
import ./rival
import ./shop { Evening }
import ./supply
import ./testing/play { by_value }

data Stem { flower: Flower, last_day: Int }

// `orders` are in the order that they came in.
data Florist {
  stems: List<Stem> = [],
  orders: List<Order> = [],
  week: Accounts = Accounts {},
  till: Int = 10000,
  is_out: Bool = false,
}

fn Florist.can_pay(self, cart: Cart, price: Int) -> Bool {
  cart.stems * cart.flower.dollars * price <= @till
}

// Of the orders that are left, the next is the first to have come in of the dearest of the soonest.
fn Florist.book(self) -> List<Order> {
  var left = copy @orders, book = List<Order>()
  while left.map(order => order.due).min() is some(day) {
    soonest = left.filter(order => order.due == day)
    next = soonest.filter(order => soonest.all(other => other.pay <= order.pay))[0]
    book.push(next)
    left.retain(order => order != next)
  }

  book
}

fn Florist.buy(edit self, sale: Sale, today: Day) {
  Cart { flower, stems, days } = sale.cart
  for _ in 0..stems { @stems.push(Stem { flower, last_day: today + days - 1 }) }
  @week.bought += stems
  @week.spent += stems * flower.dollars * sale.price
  @till -= stems * flower.dollars * sale.price
}

fn Florist.deliver(edit self, order: Order) -> Bool {
  var left = @stems.sorted_by(stem => stem.last_day)
  for kind, count in order.bouquet.recipe {
    for _ in 0..count {
      oldest = left.find_where(stem => Int(stem.flower) == kind) else return false
      _ = left.remove(oldest)
    }
  }

  @week.sold += @stems.size - left.size
  @week.takings += order.pay
  @till += order.pay
  @week.filled += 1
  @stems = left
  @orders.retain(open => open != order)
  true
}

fn Florist.close(edit self, today: Day) -> Evening {
  var evening = Evening { filled: [], missed: [], wilted: [] }
  for order in @book() {
    if @deliver(order) {
      evening.filled.push(order)
    } else if order.due == today {
      evening.missed.push(order)
    }
  }

  for flower in Flower.all {
    count = @stems.count(stem => stem == Stem { flower, last_day: today })
    if count > 0 { evening.wilted.push((flower, count)) }
    @week.wilted += count
  }

  @week.missed += evening.missed.size
  @orders.retain(order => order.due != today)
  @stems.retain(stem => stem.last_day != today)
  evening
}

// The real game, and the plain one.
type Pair {
  game: Game,
  rng: random.Rng,
  // How many carts in ten the player bids on by their value.
  care: Int,
  florists: List<Florist> = List.filled(4, Florist {}),
  sales: List<Sale> = [],
  today: Day = 0,
  wins: Int = 0,
}

fn Pair.compare(self) {
  expect @game.today == @today and @game.weeks_won == @wins and @game.sales == @sales

  // Once a shop has closed, its stems' days are counted from tomorrow.
  first_day = if @game.phase is :evening(_) | :week_over { @today + 1 } else { @today }
  for seat, florist in @florists {
    shop = @game.shop(buyers[seat])
    expect shop.orders == florist.book() and shop.till == florist.till
    expect shop.is_in_business() == not florist.is_out
    expect @game.this_week(buyers[seat]) == Accounts { ..florist.week, held: florist.stems.size }
    for flower in Flower.all {
      expect shop.bucket(flower).stems.map(days => first_day + days - 1)
        == florist.stems.filter(stem => stem.flower == flower).map(stem => stem.last_day).sorted()
    }
  }
}

// The highest price wins. Equal ones go to Vera, Piet, Noor and the player, in that order.
fn Pair.expected_sale(self, cart: Cart, target: Percent?) -> Sale? {
  var offers = List<Sale>()
  for who in [Rival.vera, :piet, :noor] {
    if @florists[1 + Int(who)].is_out { continue }
    ideal = rival.ideal_limit(who, @game.shop(:rival(who)), cart, @sales) else continue
    var limit: Int = ideal.price
    while not @florists[1 + Int(who)].can_pay(cart, limit) { limit -= 1 }
    if limit >= 30 {
      offers.push(Sale { cart, buyer: :rival(who), price: Percent(limit) })
    }
  }

  if target is some(price) and @florists[0].can_pay(cart, price) {
    offers.push(Sale { cart, buyer: :you, price })
  }

  offers.first_where(offer => offers.all(other => other.price <= offer.price))
}

// Now and then, the player tries to deliver an order by hand, or one that isn't there.
fn Pair.maybe_deliver(edit self) {
  if @rng.below(8) > 0 { return }
  position = @rng.below(4)
  book = @florists[0].book()
  expect @game.fill(position) == (position < book.size and @florists[0].deliver(book[position]))
}

fn Pair.advance(edit self) {
  @maybe_deliver()
  @game.advance()
}

// Where a bid at this price would buy, if no rival did first.
fn Pair.first_affordable(self, cart: Cart, named: Percent?) -> Percent? {
  var price: Int = try named
  while not @florists[0].can_pay(cart, price) { price -= 1 }
  Percent.of(price)
}

// Leaves a bid on the real cart, and waits until it has gone.
fn Pair.leave_bid(edit self, price: Percent) {
  var app = playing(@game)
  app.move_price(price - 100)
  app.toggle_bid()
  while app.game.phase is :bidding(_) { app.beat() }
  @game = app.game
}

fn Pair.play_cart(edit self, cart: Cart) {
  // A player who buys at random seldom lasts, so some are careful.
  price = @rng.between(0, 180)
  target = if @rng.below(10) < @care {
    by_value(@game, cart, 90 + price / 4)
  } else {
    Percent.of(price)
  }

  is_bid_left = @rng.below(2) == 0
  @advance()
  @advance()
  @maybe_deliver()
  expected =
    @expected_sale(cart, if is_bid_left { @first_affordable(cart, target) } else { target })
  match target {
    none => @game.let_go()
    some(named) => if is_bid_left { @leave_bid(named) }
  }

  while @game.phase is :bidding(current) {
    if current.price == target { @game.buy() }
    @game.tick()
  }

  expect @game.results[@game.results.size - 1] == expected
  sale = expected else return
  @sales.push(sale)
  @florists[sale.buyer.seat()].buy(sale, @today)
}

fn Pair.play_day(edit self) {
  for seat, buyer in buyers {
    edit florist = @florists[seat]
    if florist.is_out { continue }
    florist.orders += supply.orders(@game.seed, @today, buyer, florist.orders)
  }

  expect @game.phase is :morning and @game.results.is_empty()
  @compare()
  for cart in supply.carts(@game.seed, @today) { @play_cart(cart) }
  @compare()

  @advance()
  expect @game.phase == :evening(@florists[0].close(@today))
  for seat in 1..4 { _ = @florists[seat].close(@today) }
  @compare()

  @advance()
  if @today % 5 == 4 { @end_week() }
  @today += 1
}

fn Pair.end_week(edit self) {
  profits = @florists
    .filter(florist => not florist.is_out)
    .map(florist => florist.week.takings - florist.week.spent)
  if profits.count(profit => profit >= profits[0]) == 1 { @wins += 1 }

  rent = [4000, 6000, 8000, 10000][@today / 5]
  for edit florist in @florists {
    if florist.till < rent { florist.is_out = true }
    if florist.is_out { continue }
    florist.till -= rent
    florist.week.rent = rent
  }

  expect @game.phase is :week_over
  @compare()

  @advance()
  for edit florist in @florists { florist.week = Accounts { carried_in: florist.stems.size } }
}

// Rivals seldom go out, so this can start them with less.
fn compare_season(seed: Int, choices: Int, care: Int, rival_till: Int) -> Game {
  var pair = Pair { game: Game.new(seed), rng: random.new(choices), care }
  for seat in 1..4 {
    set_till_of(edit pair.game, buyers[seat], rival_till)
    pair.florists[seat].till = rival_till
  }

  while pair.today < 20 and not pair.florists[0].is_out { pair.play_day() }
  expect pair.game.phase is :season_over
  pair.game
}

test "every shop agrees with the plain rules, to the end of the season" (seed: u32, choices: u32) {
  for (care, rival_till) in [(0, 100_00), (10, 100_00), (9, 30_00)] {
    _ = compare_season(Int(seed), Int(choices), care, rival_till)
  }
}

test "the comparison reaches a fourth rent, and rivals that have gone out" {
  games = List.filled_by(30, seed => compare_season(seed, seed, 9, 30_00))
  expect games.any(game => game.player.rent == 280_00)
  expect games.any(game => Rival.all.any(who => game.was_out(:rival(who))))
  expect games.any(game => not game.player.is_in_business())
}
