// These tests read the advice off the screen, and work out for themselves what it should say.
import random
import extra/tui
import ./app { playing }
import ./game { Game, evening_without_cart, rich_game, set_till_of, with_shop }
import ./lot { Lot }
import ./market { Cart, Flower, Sale, Stems, money }
import ./order { Bouquet, Order }
import ./screen/hall {
  check_catalog, filled_at_closing, hall_frame, hall_text, lilies, shop_short_of_daisies,
}
import ./screen/paint { bloom }
import ./screen/stage
import ./shop { Shop }
import ./testing/pages { advice_on, drawn, read_row }
import ./testing/play { by_value, play_cart }
import ./testing/player { Player }

test "the advice counts the stems that are needed, and names the pay of an order that they finish" {
  var shop = Shop.new()
  shop.accept(Order { bouquet: :apology, pay: 5400, due: 1 })  // 9 roses
  (flower, count, need, finishes) = each(
    (Flower.rose, 8, "You need all 8", false),
    (Flower.rose, 9, "You need all 9", true),
    (Flower.rose, 12, "You need 9 of them", true),
    (Flower.lily, 12, "You need none", false),
  )

  cart = Cart { flower, stems: Stems(count), days: 2 }
  var game = with_shop(shop, [cart])
  game.advance()
  page = drawn((edit frame) => stage.draw(edit frame, Lot.new(cart, []), game, 0)).text()
  expect page.contains(need) and page.contains("$54.00 order") == finishes
  expect page.count(bloom(flower)) == count
}

test "the advice counts every order that a cart finishes" {
  var player = Player.in_game(rich_game(17))
  player.buy_carts([1, 4])
  player.wait_for_cart(5)
  expect player.advice()[1..] == [("to finish 2 for $58.00", :green)]

  player.press(" ")
  player.finish_morning()
  expect player.evening("Delivered")
    == ["The big apology, for $56.00", "First date, for $27.00", "Delft blue, for $31.00"]
}

test "the advice warns, with no green, of a cart that would trade a good order for a poor one" {
  var player = Player(seed: 179)
  player.buy_carts([2])
  player.wait_for_cart(4)
  expect player.advice() == [
    ("You need all 5", :usual),
    ("to finish a $28.00 order", :usual),
    ("in place of $51.00", :red),
  ]

  player.press(" ")
  player.finish_morning()
  expect player.evening("Delivered") == ["First date, for $28.00"]
}

test "the advice names what a cart displaces, even if the trade is a good one" {
  var player = Player.in_game(rich_game(4))
  player.buy_carts([2, 3])
  player.wait_for_cart(9)
  expect player.advice()[1..]
    == [("to finish a $57.00 order", :green), ("in place of $37.00", :usual)]

  player.press(" ")
  player.finish_morning()
  expect player.evening("Delivered") == ["Hotel lobby, for $57.00"]
}

test "the advice changes at once if an order is delivered while the price falls" {
  var player = Player(seed: 179)
  player.buy_carts([2])
  player.wait_for_cart(4)
  player.wait(5)
  player.press("2")
  expect player.screen.contains("Delivered The big apology, for $51.00")
  expect player.advice() == [("You need all 5", :green)]
}

test "the advice says nothing of an order that would still lose its stems to a dearer one" {
  var player = Player(seed: 247)
  player.buy_carts([1, 5])
  player.wait_for_cart(7)
  expect player.advice() == [("You need 4 of them", :usual)]

  player.press(" ")
  player.finish_morning()
  expect player.evening("Delivered") == ["The big apology, for $56.00"]
}

test "a cart isn't said to finish an order if the one above that will take its other stems" {
  var game = with_shop(shop_short_of_daisies(), [lilies])
  game.advance()
  expect hall_text(game).contains("You need all 5") and not hall_text(game).contains("to finish")
}

test "the advice looks past stems that will wilt unused, if the cart would outlast them" {
  (seed, bought, offered, advice) = each(
    (5, 6, 7, "You'll need 6 tomorrow"),
    (43, 5, 10, "You'll need 5 tomorrow"),  // The cart has 5, though the player would be 6 short.
    (76, 3, 5, "You'll need 9 tomorrow"),
    (23, 2, 7, "You need none"),  // This cart wilts tonight too.
    (23, 2, 9, "You'll need 3 tomorrow"),
    (20, 4, 5, "You need none"),  // No order takes irises.
  )

  var player = Player(seed: seed)
  player.buy_carts([bought])
  player.wait_for_cart(offered)
  expect player.advice() == [(advice, :usual)]
}

fn takings_by_evening(game: Game) -> Int {
  var shop = copy game.player
  _ = shop.close(game.today)
  shop.takings
}

// The cents in the line of advice that begins this way, or 0 if there's no such line.
fn cents_after(advice: [(Text, tui.Color)], start: Str) -> Int {
  (line, _) = advice.first_where(((text, _)) => text.starts_with(start)) else return 0
  amount = line.words().first_where(word => word.starts_with("$")) else panic("no sum in {line}")
  amount[1..].replace(".", "").to_int() else panic("a bad sum in {line}")
}

// What the book's "Still to buy" shows for a flower.
fn still_to_buy(game: Game, flower: Flower) -> Int {
  shown = read_row(hall_text(game), 22).words().list()[3 + Int(flower)]
  if shown == "·" { 0 } else { shown.to_int() else panic("a bad count: {shown}") }
}

// The advice's first line, going by what the book shows now and what it would show this evening.
pub fn expected_need(game: Game, cart: Cart, finishes_order: Bool) -> Text {
  now = min(still_to_buy(game, cart.flower), cart.stems)
  later = min(still_to_buy(evening_without_cart(game), cart.flower), cart.stems)
  is_last_day = game.week() == 4 and game.weekday() == "Friday"
  if later > now and cart.days > 1 and not finishes_order and not is_last_day {
    "You'll need {later} tomorrow"
  } else if now == 0 {
    "You need none"
  } else if now == cart.stems {
    "You need all {now}"
  } else {
    "You need {now} of them"
  }
}

// Checks the advice against what buying really does. Returns how many orders that would gain and
// lose, and whether the takings would rise (1), stay (0) or fall (-1).
pub fn check_advice(game: Game) -> (Int, Int, Int) {
  frame = hall_frame(playing(game))
  advice = advice_on(frame)
  var bought = copy game
  set_till_of(edit bought, :you, 999_00)  // The advice is the same for a cart that's out of reach.
  bought.buy()
  change = takings_by_evening(bought) - takings_by_evening(game)
  expect cents_after(advice, "to finish") - cents_after(advice, "in place of") == change

  (without, with_cart) = (filled_at_closing(game), filled_at_closing(bought))
  gained = with_cart.filter(order => not without.has(order))
  lost = without.filter(order => not with_cart.has(order))
  var wording = List<Text>()
  pay = money(gained.sum(order => order.pay))
  if gained.size == 1 { wording.push("to finish a {pay} order") }
  if gained.size > 1 { wording.push("to finish {gained.size} for {pay}") }
  if lost.size > 0 {
    wording.push("in place of {money(lost.sum(order => order.pay))}")
  }

  current = game.lot() else panic("a cart should be on the clock")
  expect advice[0].0 == expected_need(game, current.cart, gained.size > 0)
  expect advice[1..].map(line => line.0) == wording

  is_bad_news = lost.size > 0 and change <= 0
  for (text, color) in advice {
    expect (color is :red) == (is_bad_news and text.starts_with("in place of"))
    if is_bad_news { expect color is not :green }
    if change > 0 and text.starts_with("to finish") { expect color is :green }
  }

  // What's above, beside and below the advice is still there.
  page = frame.text()
  expect page.lines()[9].contains("{money(current.cart.cost(current.price))} the cart")
  expect page.lines()[10].contains("You can")
    == (current.cart.cost(current.price) > game.player.till)
  expect page.lines()[3 + game.results.size].contains("▸")
  check_catalog(page.replace("▸", " "), game)
  expect read_row(page, 14) == if current.price < 180 { "Going, going…" } else { "" }
  (gained.size, lost.size, change.sign())
}

// A game whose first cart's price is falling. The player's orders often tie, and often want the
// same stems, and each of them can pay as much as any order does.
fn crowded_game(edit rng: random.Rng) -> Game {
  var shop = Shop.new()
  for bouquet in rng.sample(Bouquet.all, 3) {
    shop.accept(Order { bouquet, pay: 2300 * rng.between(1, 4), due: rng.below(2) })
  }

  carts = Flower.all.map(flower => Cart { flower, stems: Stems(rng.between(5, 12)), days: 2 })
  offered = carts[rng.below(carts.size)]
  for cart in carts.filter(cart => cart != offered) {
    shop.receive(Sale { cart, buyer: :you, price: 100 })
  }

  var game = with_shop(shop, List.filled(10, offered))
  set_till_of(edit game, :you, 30_00)
  game.advance()
  game.advance()
  game.tick()
  game
}

test "the advice says just what a cart would do to the takings, before and after a delivery" {
  var rng = random.new(1), kinds = Set<(Int, Int, Int)>()
  for _ in 0..1500 {
    var game = crowded_game(edit rng)
    kinds.add(check_advice(game))
    if game.fill(rng.below(3)) { kinds.add(check_advice(game)) }
  }

  // The draws reach good, even and bad trades, and several orders on either side.
  for kind in [(0, 0, 0), (3, 0, 1), (1, 1, 1), (1, 1, 0), (1, 1, -1), (2, 1, 1), (1, 2, -1)] {
    expect kinds.has(kind)
  }
}

test "the advice agrees with the evening's book, at every cart of a season" {
  var warnings = 0, last_day_shortages = 0
  for seed in 0..4 {
    var game = rich_game(seed)
    while game.phase is not :season_over {
      :bidding(current) = game.phase else {
        game.advance()
        continue
      }

      _ = check_advice(game)
      cart = current.cart
      if hall_text(game).contains("You'll need") { warnings += 1 }
      if game.today == 19
          and cart.days > 1
          and still_to_buy(game, cart.flower) == 0
          and still_to_buy(evening_without_cart(game), cart.flower) > 0 {
        last_day_shortages += 1
      }

      // A player who likes old stems often holds some that will wilt unused.
      play_cart(edit game, if cart.days == 1 { 180 } else { by_value(game, cart, 80) })
    }
  }

  expect warnings >= 10 and last_day_shortages > 0
}
