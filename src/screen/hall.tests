import extra/tui
import ../advice { expected_need }
import ../app { playing }
import ../game { pass_idle_week, rich_game, set_till_of, with_limits, with_shop }
import ../lot { Limit }
import ../market { Cart, Sale }
import ../order { Bouquet, Order }
import ../shop { Shop }
import ../testing/pages { drawn, read_row, read_rows }
import ../testing/play { by_value, let_carts_go, play_cart }
import ../testing/player { Player }

pub fn hall_frame(app: App) -> Frame { drawn((edit frame) => draw(edit frame, app)) }
pub fn hall_text(game: Game) -> Text { hall_frame(playing(game)).text() }

fn counts(count: fn(Flower) -> Int) -> Text {
  Flower.all.map(flower => if count(flower) == 0 { "·" } else { "{count(flower)}" }).join(" ")
}

fn check_order_book(page: Str, game: Game) {
  shop = game.player
  for position, order in shop.orders {
    due = ["today", "tomorrow", "in 2 days", "in 3 days"][order.due - game.today]
    mark = if filled_at_closing(game).has(order) { " ready!" } else { "" }
    recipe = counts(flower => order.bouquet.takes(flower))
    expect read_row(page, 17 + position)
      == "{position + 1} {order.bouquet.title} {recipe} {money(order.pay)} {due}{mark}"
  }

  held = counts(flower => shop.held(flower))
  wilting = counts(flower => shop.bucket(flower).stems.count(days => days == 1))
  wanted = counts(
    flower => max(shop.orders.sum(order => order.bouquet.takes(flower)) - shop.held(flower), 0)
  )
  expect read_row(page, 16) == "Your orders daisies tulips irises roses lilies pays due"
  expect read_row(page, 20) == "In your buckets {held}"
  expect read_row(page, 21) == "wilting tonight {wilting} Your till {money(shop.till)}"
  expect read_row(page, 22) == "Still to buy {wanted} Friday's rent $40.00"
}

pub fn check_catalog(page: Str, game: Game) {
  for number, cart in game.carts {
    ending = if number >= game.results.size {
      ""
    } else if game.results[number] is some(sale) {
      " {name(sale.buyer)} {sale.price}%"
    } else {
      " nobody"
    }

    expect read_row(page, 3 + number)
      .ends_with(" {cart.stems} {cart.flower.plural} {cart.days}{ending}")
  }
}

fn check_title(page: Str, game: Game) {
  weekday = ["Monday", "Tuesday", "Wednesday", "Thursday", "Friday"][game.today]
  profit = signed(game.player.takings - game.player.spent)
  expect read_row(page, 0) == "Flowers on the Clock Week 1 of 4, {weekday} This week {profit}"
}

test "the hall shows the game as it stands, after each cart of a week" {
  var game = Game.new(each(1..3))
  while game.phase is not :week_over {
    if game.phase is :rolling_in(current) {
      finishes_order = hall_text(game).contains("to finish")
      expect hall_text(game).contains(expected_need(game, current.cart, finishes_order))
      play_cart(edit game, by_value(game, current.cart, 130))
      page = hall_text(game)
      check_title(page, game)
      check_order_book(page, game)
      check_catalog(page, game)
    }

    game.advance()
  }
}

// Each of its two orders takes 4 daisies, and it has 5. It has the roses for both, but no lilies.
pub fn shop_short_of_daisies() -> Shop {
  var shop = Shop.new()
  shop.accept(Order { bouquet: :first_date, pay: 7400, due: 0 })
  shop.accept(Order { bouquet: :wedding, pay: 7300, due: 0 })
  shop.receive(Sale { cart: Cart { flower: :daisy, stems: 5, days: 3 }, buyer: :you, price: 100 })
  shop.receive(Sale { cart: Cart { flower: :rose, stems: 9, days: 3 }, buyer: :you, price: 100 })
  shop
}

pub const lilies = Cart { flower: :lily, stems: 5, days: 3 }

// The orders that would really go out if the auction ended here.
pub fn filled_at_closing(game: Game) -> List<Order> {
  var shop = copy game.player
  shop.close(game.today).filled
}

test "the morning lists the usual prices, beside a clock that gives the day and the time" {
  page = hall_text(Game.new(1))
  expect read_row(page, 3).contains("A stem's usual price")
  for at, price in ["daisy $1.00", "tulip $2.00", "iris $2.00", "rose $3.00", "lily $4.00"] {
    expect read_row(page, 5 + at).contains(price)
  }

  expect read_row(page, 6).contains("Monday") and read_row(page, 7).contains("6:00 am")
}

test "a cart that nobody wants is thrown away, and an evening with no news says so" {
  var player = Player(seed: 11)
  player.wait_for_cart(5)
  player.press("n")
  expect player.message() == "No takers. 7 daisies go to the compost heap."
  player.finish_morning()
  expect player.evening("A quiet afternoon.") == ["Nothing is lost, either."]
}

test "a rival gloats only if its own guess set the winning price" {
  is_aimed = each(true, false)
  var game = with_limits([
    Limit { rival: :vera, price: 90, is_aimed: not is_aimed },
    Limit { rival: :piet, price: 100, is_aimed },
  ])

  game.let_go()
  gloat = if is_aimed { " “I've been watching that thumb of yours.”" } else { "" }
  expect read_row(hall_text(game), 14) == "Piet buys at 100%.{gloat}"
}

test "Vera gloats when she jumps in just ahead of the player's last price" {
  var player = Player(seed: 179)
  player.buy_next_cart_at(135)
  player.wait_for_cart(2)
  player.press("n")
  expect player.message() == "Vera buys at 142%. “Were you about to, darling? I thought so.”"
}

test "the cart's label and the large digits say what Space would buy, and for how much" {
  var game = with_limits([])
  game.advance()
  for _ in 0..33 { game.tick() }
  page = hall_text(game)
  game.buy()
  expect game.player.spent == 2646 and page.contains("$26.46 the cart")
  expect page.contains("147% of usual") and page.lines()[7].contains("9 tulips")
  expect page.contains("wilt tonight") and game.player.bucket(:tulip).wilting_tonight() == 9
  for row, digits in ["  ╺━┓ ┏━┓╻ ╻", "$ ┏━┛ ┗━┫┗━┫", "  ┗━╸▪╺━┛  ╹"] {
    expect page.lines()[5 + row].contains(digits)
  }

  game.advance()
  expect game.carts[1].days == 3 and hall_text(game).contains("good for 3 days")
}

test "the evening lists what was delivered, missed and wilted" {
  evening = Evening {
    filled: [Order { bouquet: :posy, pay: 2300, due: 1 }],
    missed: [Order { bouquet: :hotel, pay: 5000, due: 0 }],
    wilted: [(:iris, 1), (:lily, 4)],
  }

  page = drawn((edit frame) => draw_evening(edit frame, evening)).text()
  expect read_rows(page, 4, 4) == [
    "Delivered Kitchen posy, for $23.00",
    "Too late Hotel lobby",
    "Wilted 1 iris",
    "Wilted 4 lilies",
  ]
}

test "the hall gives this Friday's rent, and says which rivals are out" {
  (count, absent) = each(
    (0, ""),
    (1, "Vera is out of business"),
    (2, "Vera and Piet are out"),
    (3, "All your rivals are out"),
  )

  var game = Game.new(1)
  for who in Rival.all[..count] { set_till_of(edit game, :rival(who), 0) }
  pass_idle_week(edit game)
  game.advance()
  page = hall_text(game)
  expect read_row(page, 0).contains("Week 2 of 4")
    and read_row(page, 22).ends_with("Friday's rent $60.00")
  expect read_row(page, 13).ends_with(absent) and page.contains(" out") == (count > 0)
}

test "the longest notice and the dearest cart fit side by side" {
  var shop = Shop.new()
  shop.accept(Order { bouquet: each(Bouquet.all), pay: 9900, due: 0 })
  var app = playing(with_shop(shop, [Cart { ..lilies, stems: 12 }]))
  app.advance()
  app.move_price(80)
  app.deliver(1)
  page = hall_frame(app).text()
  expect page.contains(" {shop.orders[0].bouquet.title} is still short of stems ─")
  expect page.contains("─ Your price 180%: $86.40 the cart ─")
}

// The morning of this day, counted from 0, for a player who has let every cart go.
pub fn morning_of(seed: Int, today: Int) -> Game {
  var game = rich_game(seed)
  let_carts_go(edit game, now => now.today == today)
  game
}

test "the last day's morning says that it's the last, and that leftovers are worth nothing" {
  expect hall_text(morning_of(1, 19))
    .contains("Last day: leftover stems and orders are worth nothing.")
}

test "all season, no order is due on a day that never comes, and the last has no tomorrow" {
  seed = each(0..3)
  var game = rich_game(seed), pages = List<(Game, Text)>()
  while game.phase is not :season_over {
    if game.phase is not :week_over {
      var app = playing(game)
      if pages.size % 3 == seed { app.set_mode(:paused) }
      pages.push((game, hall_frame(app).text()))
    }

    if game.phase is :bidding(current) {
      play_cart(
        edit game,
        if current.cart.days == 1 { 180 } else { by_value(game, current.cart, 90) },
      )
    } else {
      game.advance()
    }
  }

  // The season has now been played out, so it's known which days came.
  for (shown, page) in pages {
    days_left = game.today - shown.today
    for days, promise in ["today", "tomorrow", "in 2 days", "in 3 days"] {
      if days > days_left { expect not page.contains(promise) }
    }

    expect page.count("by Friday") == shown.player.orders.count(order => order.due > game.today)
    expect page.contains("Last day") == (days_left == 0)
    expect page.contains("worth nothing") == (days_left == 0 and shown.phase is :morning)
    expect page.contains("wilting") == (days_left > 0 or shown.phase is not :evening(_))
  }
}
