import random
import extra/tui
import ../app { playing }
import ../game {
  evening_without_cart, pass_idle_week, rich_game, set_till_of, with_bids, with_shop,
}
import ../lot { Bid }
import ../market { Cart, Percent, Sale, Stems }
import ../order { Bouquet, Order }
import ../testing/play { by_value, let_carts_go, play_cart }
import ../shop { Shop }
import ../testing/pages { advice_on, drawn, read_row, read_rows }

fn hall_frame(app: App) -> Frame { drawn((edit frame) => draw(edit frame, app)) }
fn hall(game: Game) -> Text { hall_frame(playing(game)).text() }

fn counts(count: fn(Flower) -> Int) -> Text {
  Flower.all.map(flower => if count(flower) == 0 { "·" } else { "{count(flower)}" }).join(" ")
}

fn check_order_book(page: Str, game: Game) {
  shop = game.player
  for position, order in shop.orders {
    due = ["today", "tomorrow", "in 2 days", "in 3 days"][order.due - game.today]
    mark = if filled_at_closing(game).has(order) { " ready!" } else { "" }
    recipe = counts(flower => order.bouquet.takes(flower))
    expect read_row(page, 17 + position)
      == "{position + 1} {order.bouquet.title} {recipe} {money(order.pay)} {due}{mark}"
  }

  held = counts(flower => shop.held(flower))
  wilting = counts(flower => shop.bucket(flower).stems.count(days => days == 1))
  wanted = counts(
    flower => max(shop.orders.sum(order => order.bouquet.takes(flower)) - shop.held(flower), 0)
  )
  expect read_row(page, 16) == "Your orders daisies tulips irises roses lilies pays due"
  expect read_row(page, 20) == "In your buckets {held}"
  expect read_row(page, 21) == "wilting tonight {wilting} Your till {money(shop.till)}"
  expect read_row(page, 22) == "Still to buy {wanted} Friday's rent $40.00"
}

fn check_catalog(page: Str, game: Game) {
  for number, cart in game.carts {
    ending = if number >= game.results.size {
      ""
    } else if game.results[number] is some(sale) {
      " {name(sale.buyer)} {sale.price}%"
    } else {
      " nobody"
    }

    expect read_row(page, 3 + number)
      .ends_with(" {cart.stems} {cart.flower.plural} {cart.days}{ending}")
  }
}

fn check_title(page: Str, game: Game) {
  weekday = ["Monday", "Tuesday", "Wednesday", "Thursday", "Friday"][game.today]
  profit = signed(game.player.takings - game.player.spent)
  expect read_row(page, 0) == "Flowers on the Clock Week 1 of 4, {weekday} This week {profit}"
}

test "the hall shows the game as it stands, after each cart of a week" {
  var game = Game.new(each(1..3))
  while game.phase is not :week_over {
    if game.phase is :rolling_in(current) {
      finishes_order = hall(game).contains("to finish")
      expect hall(game).contains(expected_need(game, current.cart, finishes_order))
      play_cart(edit game, by_value(game, current.cart, 130))
      page = hall(game)
      check_title(page, game)
      check_order_book(page, game)
      check_catalog(page, game)
    }

    game.advance()
  }
}

// Each of its two orders takes 4 daisies, and it has 5. It has the roses for both, but no lilies.
fn shop_short_of_daisies() -> Shop {
  var shop = Shop.new()
  shop.accept(Order { bouquet: :first_date, pay: 7400, due: 0 })
  shop.accept(Order { bouquet: :wedding, pay: 7300, due: 0 })
  shop.receive(Sale { cart: Cart { flower: :daisy, stems: 5, days: 3 }, buyer: :you, price: 100 })
  shop.receive(Sale { cart: Cart { flower: :rose, stems: 9, days: 3 }, buyer: :you, price: 100 })
  shop
}

const lilies = Cart { flower: :lily, stems: 5, days: 3 }

test "an order isn't called ready if the one above it will take its stems" {
  var game = with_shop(shop_short_of_daisies(), [lilies])
  play_cart(edit game, 180)
  page = hall(game)
  game.advance()
  expect hall(game).contains("Too late   Wedding arch")
  expect read_row(page, 17).ends_with("$74.00 today ready!")
  expect read_row(page, 18).ends_with("$73.00 today")
}

test "a cart isn't said to finish an order if the one above that will take its other stems" {
  var game = with_shop(shop_short_of_daisies(), [lilies])
  game.advance()
  expect hall(game).contains("You need all 5") and not hall(game).contains("to finish")
}

// The orders that would really go out if the auction ended here.
fn filled_at_closing(game: Game) -> List<Order> {
  var shop = copy game.player
  shop.close(game.today).filled
}

test "the hall promises just the orders that closing the shop would fill" (
  seed: u32,
  targets: [Percent?; 20],
) {
  var game = Game.new(Int(seed))
  for target in targets {
    while game.phase is not :bidding(_) { game.advance() }
    _ = check_advice(game)
    play_cart(edit game, target)
    page = hall(game)
    for position, order in game.player.orders {
      expect read_row(page, 17 + position).ends_with("ready!") == filled_at_closing(game).has(order)
    }
  }
}

// A game whose first cart's price is falling. The player's orders often tie, and often want the
// same stems, and each of them can pay as much as any order does.
fn crowded_game(edit rng: random.Rng) -> Game {
  var shop = Shop.new()
  for bouquet in rng.sample(Bouquet.all, 3) {
    shop.accept(Order { bouquet, pay: 2300 * rng.between(1, 4), due: rng.below(2) })
  }

  carts = Flower.all.map(flower => Cart { flower, stems: Stems(rng.between(5, 12)), days: 2 })
  offered = carts[rng.below(carts.size)]
  for cart in carts.filter(cart => cart != offered) {
    shop.receive(Sale { cart, buyer: :you, price: 100 })
  }

  var game = with_shop(shop, List.filled(10, offered))
  set_till_of(edit game, :you, 30_00)
  game.advance()
  game.advance()
  game.tick()
  game
}

fn takings_by_evening(game: Game) -> Int {
  var shop = copy game.player
  _ = shop.close(game.today)
  shop.takings
}

// The cents in the line of advice that begins this way, or 0 if there's no such line.
fn cents_after(advice: [(Text, tui.Color)], start: Str) -> Int {
  (line, _) = advice.first_where(((text, _)) => text.starts_with(start)) else return 0
  amount = line.words().first_where(word => word.starts_with("$")) else panic("no sum in {line}")
  amount[1..].replace(".", "").to_int() else panic("a bad sum in {line}")
}

// What the book's "Still to buy" shows for a flower.
fn still_to_buy(game: Game, flower: Flower) -> Int {
  shown = read_row(hall(game), 22).words().list()[3 + Int(flower)]
  if shown == "·" { 0 } else { shown.to_int() else panic("a bad count: {shown}") }
}

// The advice's first line, going by what the book shows now and what it would show this evening.
fn expected_need(game: Game, cart: Cart, finishes_order: Bool) -> Text {
  now = min(still_to_buy(game, cart.flower), cart.stems)
  later = min(still_to_buy(evening_without_cart(game), cart.flower), cart.stems)
  is_last_day = game.week() == 4 and game.weekday() == "Friday"
  if later > now and cart.days > 1 and not finishes_order and not is_last_day {
    "You'll need {later} tomorrow"
  } else if now == 0 {
    "You need none"
  } else if now == cart.stems {
    "You need all {now}"
  } else {
    "You need {now} of them"
  }
}

// Checks the advice against what buying really does. Returns how many orders that would gain and
// lose, and whether the takings would rise (1), stay (0) or fall (-1).
fn check_advice(game: Game) -> (Int, Int, Int) {
  frame = hall_frame(playing(game))
  advice = advice_on(frame)
  var bought = copy game
  set_till_of(edit bought, :you, 999_00)  // The advice is the same for a cart that's out of reach.
  bought.buy()
  change = takings_by_evening(bought) - takings_by_evening(game)
  expect cents_after(advice, "to finish") - cents_after(advice, "in place of") == change

  (without, with_cart) = (filled_at_closing(game), filled_at_closing(bought))
  gained = with_cart.filter(order => not without.has(order))
  lost = without.filter(order => not with_cart.has(order))
  var wording = List<Text>()
  pay = money(gained.sum(order => order.pay))
  if gained.size == 1 { wording.push("to finish a {pay} order") }
  if gained.size > 1 { wording.push("to finish {gained.size} for {pay}") }
  if lost.size > 0 {
    wording.push("in place of {money(lost.sum(order => order.pay))}")
  }

  current = game.lot() else panic("a cart should be on the clock")
  expect advice[0].0 == expected_need(game, current.cart, gained.size > 0)
  expect advice[1..].map(line => line.0) == wording

  is_bad_news = lost.size > 0 and change <= 0
  for (text, color) in advice {
    expect (color is :red) == (is_bad_news and text.starts_with("in place of"))
    if is_bad_news { expect color is not :green }
    if change > 0 and text.starts_with("to finish") { expect color is :green }
  }

  // What's above, beside and below the advice is still there.
  page = frame.text()
  expect page.lines()[9].contains("{money(current.cart.cost(current.price))} the cart")
  expect page.lines()[10].contains("You can")
    == (current.cart.cost(current.price) > game.player.till)
  expect page.lines()[3 + game.results.size].contains("▸")
  check_catalog(page.replace("▸", " "), game)
  expect read_row(page, 14) == if current.price < 180 { "Going, going…" } else { "" }
  (gained.size, lost.size, change.sign())
}

test "the advice says just what a cart would do to the takings, before and after a delivery" {
  var rng = random.new(1), kinds = Set<(Int, Int, Int)>()
  for _ in 0..1500 {
    var game = crowded_game(edit rng)
    kinds.add(check_advice(game))
    if game.fill(rng.below(3)) { kinds.add(check_advice(game)) }
  }

  // The draws reach good, even and bad trades, and several orders on either side.
  for kind in [(0, 0, 0), (3, 0, 1), (1, 1, 1), (1, 1, 0), (1, 1, -1), (2, 1, 1), (1, 2, -1)] {
    expect kinds.has(kind)
  }
}

test "the advice agrees with the evening's book, at every cart of a season" {
  var warnings = 0, last_day_shortages = 0
  for seed in 0..4 {
    var game = rich_game(seed)
    while game.phase is not :season_over {
      :bidding(current) = game.phase else {
        game.advance()
        continue
      }

      _ = check_advice(game)
      cart = current.cart
      if hall(game).contains("You'll need") { warnings += 1 }
      if game.today == 19
          and cart.days > 1
          and still_to_buy(game, cart.flower) == 0
          and still_to_buy(evening_without_cart(game), cart.flower) > 0 {
        last_day_shortages += 1
      }

      // A player who likes old stems often holds some that will wilt unused.
      play_cart(edit game, if cart.days == 1 { 180 } else { by_value(game, cart, 80) })
    }
  }

  expect warnings >= 10 and last_day_shortages > 0
}

test "a rival gloats only if its own guess set the winning price" {
  is_aimed = each(true, false)
  var game = with_bids([
    Bid { rival: :vera, limit: 90, is_aimed: not is_aimed },
    Bid { rival: :piet, limit: 100, is_aimed },
  ])

  game.let_go()
  gloat = if is_aimed { " “I've been watching that thumb of yours.”" } else { "" }
  expect read_row(hall(game), 14) == "Piet buys at 100%.{gloat}"
}

test "the cart's label and the large digits say what Space would buy, and for how much" {
  var game = with_bids([])
  game.advance()
  for _ in 0..33 { game.tick() }
  page = hall(game)
  game.buy()
  expect game.player.spent == 2646 and page.contains("$26.46 the cart")
  expect page.contains("147% of usual") and page.lines()[7].contains("9 tulips")
  expect page.contains("wilt tonight") and game.player.bucket(:tulip).wilting_tonight() == 9
  for row, digits in ["  ╺━┓ ┏━┓╻ ╻", "$ ┏━┛ ┗━┫┗━┫", "  ┗━╸▪╺━┛  ╹"] {
    expect page.lines()[5 + row].contains(digits)
  }

  game.advance()
  expect game.carts[1].days == 3 and hall(game).contains("good for 3 days")
}

test "the evening lists what was delivered, missed and wilted" {
  evening = Evening {
    filled: [Order { bouquet: :posy, pay: 2300, due: 1 }],
    missed: [Order { bouquet: :hotel, pay: 5000, due: 0 }],
    wilted: [(:iris, 1), (:lily, 4)],
  }

  page = drawn((edit frame) => draw_evening(edit frame, evening)).text()
  expect read_rows(page, 4, 4) == [
    "Delivered Kitchen posy, for $23.00",
    "Too late Hotel lobby",
    "Wilted 1 iris",
    "Wilted 4 lilies",
  ]
}

test "the hall gives this Friday's rent, and says which rivals are out" {
  (count, absent) = each(
    (0, ""),
    (1, "Vera is out of business"),
    (2, "Vera and Piet are out"),
    (3, "All your rivals are out"),
  )

  var game = Game.new(1)
  for who in Rival.all[..count] { set_till_of(edit game, :rival(who), 0) }
  pass_idle_week(edit game)
  game.advance()
  page = hall(game)
  expect read_row(page, 0).contains("Week 2 of 4")
    and read_row(page, 22).ends_with("Friday's rent $60.00")
  expect read_row(page, 13).ends_with(absent) and page.contains(" out") == (count > 0)
}

test "the longest notice and the dearest cart fit side by side" {
  var shop = Shop.new()
  shop.accept(Order { bouquet: each(Bouquet.all), pay: 9900, due: 0 })
  var app = playing(with_shop(shop, [Cart { ..lilies, stems: 12 }]))
  app.advance()
  app.move_price(80)
  app.fill(0)
  page = hall_frame(app).text()
  expect page.contains(" {shop.orders[0].bouquet.title} is still short of stems ─")
  expect page.contains("─ Your price 180%: $86.40 the cart ─")
}

// The morning of this day, counted from 0, for a player who has let every cart go.
fn morning_of(seed: Int, today: Int) -> Game {
  var game = rich_game(seed)
  let_carts_go(edit game, now => now.today == today)
  game
}

test "an order that's due after the season's last day is due by Friday" {
  (today, dues) = each(
    (14, ["today", "tomorrow", "in 2 days", "in 3 days"]),
    (16, ["today", "tomorrow", "in 2 days", "in 3 days"]),
    (17, ["today", "tomorrow", "in 2 days", "by Friday"]),
    (18, ["today", "tomorrow", "by Friday", "by Friday"]),
    (19, ["today", "by Friday", "by Friday", "by Friday"]),
  )

  var seen = Set<Int>()
  for seed in 0..10 {
    game = morning_of(seed, today)
    for position, order in game.player.orders {
      expect read_row(hall(game), 17 + position).ends_with(".00 {dues[order.due - today]}")
      seen.add(order.due - today)
    }
  }

  expect seen.size == 4
}

test "the last day's morning says that it's the last, and that leftovers are worth nothing" {
  expect hall(morning_of(1, 19)).contains("Last day: leftover stems and orders are worth nothing.")
}

test "all season, no order is due on a day that never comes, and the last has no tomorrow" {
  seed = each(0..3)
  var game = rich_game(seed), pages = List<(Game, Text)>()
  while game.phase is not :season_over {
    if game.phase is not :week_over {
      var app = playing(game)
      if pages.size % 3 == seed { app.set_mode(:paused) }
      pages.push((game, hall_frame(app).text()))
    }

    if game.phase is :bidding(current) {
      play_cart(
        edit game,
        if current.cart.days == 1 { 180 } else { by_value(game, current.cart, 90) },
      )
    } else {
      game.advance()
    }
  }

  // The season has now been played out, so it's known which days came.
  for (shown, page) in pages {
    days_left = game.today - shown.today
    for days, promise in ["today", "tomorrow", "in 2 days", "in 3 days"] {
      if days > days_left { expect not page.contains(promise) }
    }

    expect page.count("by Friday") == shown.player.orders.count(order => order.due > game.today)
    expect page.contains("Last day") == (days_left == 0)
    expect page.contains("worth nothing") == (days_left == 0 and shown.phase is :morning)
    expect page.contains("wilting") == (days_left > 0 or shown.phase is not :evening(_))
  }
}
