import random
import ../game { is_same, with_limits }
import ../testing/player { Player, down, left, player_before_lilies, right, up }

// Monday morning of seed 179. The first cart is 8 irises, and Noor's 77% is the highest limit.
fn player_at_78() -> Player {
  var player = Player(seed: 179)
  expect player.price() == "100%"
  player.press(down.repeat(4) + left.repeat(2))
  expect player.price() == "78%"
  player
}

test "the arrows move the price by 5 and by 1, and stop at 30% and 180%" {
  var player = Player()
  for (keys, price) in [
    (left.repeat(2) + up.repeat(16), "178%"),
    (up.repeat(1), "180%"),
    (right.repeat(1), "180%"),
    (down.repeat(31), "30%"),
    (left + right, "31%"),
    (down.repeat(1), "30%"),
  ] {
    player.press(keys)
    expect player.price() == price
  }
}

test "a cart shows its cost at the player's price for as long as it's for sale" {
  var player = player_at_78()
  player.press("\r")
  expect player.price() == "78%: $12.48 the cart"
  player.wait_for_clock()
  player.press("p" + right)
  expect player.price() == "79%: $12.64 the cart"
  player.press("\r" + right + "n")
  expect player.price() == "80%"
  player.wait_for_clock()
  expect player.price() == "80%: $21.60 the cart"
}

test "the price stays from day to day and from week to week, and moves only in the hall" {
  var player = player_at_78()
  player.finish_morning()
  player.press(up)
  expect player.app.game.phase is :evening(_) and player.price() == "83%"
  player.press("h" + up + "\r")
  player.finish_week()
  player.press(up + "p" + up + "pc")
  expect player.screen.contains("Week 2 of 4, Monday") and player.price() == "83%"
}

test "a saved season keeps its price, and a new one starts at 100%" {
  var before = player_at_78()
  before.press("qq")
  var player = before.restarted()
  (keys, price) = each(("\r", "78%"), ("ny", "100%"))
  player.press(up + keys)
  expect player.price() == price
}

test "a bid buys its cart at the player's price, and no other cart" {
  var player = player_at_78()
  player.press("\r" + each("b", "B"))
  expect player.message() == "Your rivals have set their limits. Get ready… Bid left at 78%"
  while player.app.game.results.is_empty() {
    expect player.message().ends_with("Bid left at 78%")
    player.wait(1)
  }

  expect player.message() == "Yours! 8 irises for $12.48." and player.till() == "$87.52"
  expect player.screen.contains("78% of usual")
  expect is_same(player.restarted().app.game, player.app.game)

  player.wait_for_clock()
  expect player.price().starts_with("78%") and not player.screen.contains("Bid left")
  player.wait_for_sale()
  expect player.message().starts_with("Noor buys at 100%.")
}

test "a bid moves with the price, and a rival wins a tie" {
  var player = player_at_78()
  player.press("\rb")
  player.wait_for_clock()
  player.wait_for_price(120)
  player.press(left)
  expect player.message() == "Going, going… Bid left at 77%"
  player.wait_for_sale()
  expect player.message() == "Noor buys at 77%." and player.till() == "$100.00"
}

test "no bid, an early one, or one that's withdrawn by B or N, leaves the cart to a rival" {
  var player = player_at_78()
  player.press(each("\r", "b\r", "\rbb", "\rbn", "\rbpbp", "\rhb\r"))
  expect not player.screen.contains("Bid left")
  player.wait_for_sale()
  expect player.message() == "Noor buys at 77%." and player.till() == "$100.00"

  // Nor does a late B carry over to the next cart.
  player.press("b")
  player.wait_for_clock()
  expect not player.screen.contains("Bid left")
}

test "Space still buys at once, and the bid then buys nothing more" {
  var player = player_at_78()
  player.press("\rb")
  player.wait_for_clock()
  player.wait_for_price(150)
  player.press(" ")
  expect player.message() == "Yours! 8 irises for $24.00."
  player.press(up.repeat(20))
  player.wait_for_cart(3)
  expect player.till() == "$76.00" and player.app.game.player.held(:iris) == 8
}

// The first cart of seed 179 is paused at 90%, with a bid at 100%.
fn player_paused_with_bid() -> Player {
  var player = Player(seed: 179)
  player.wait_for_clock()
  player.wait_for_price(90)
  player.press("pb")
  player
}

test "a bid buys nothing while the clock is stopped, and buys as soon as it runs again" {
  var player = player_paused_with_bid()
  player.wait(100)
  expect player.message() == "Paused. Bid left at 100%" and player.till() == "$100.00"
  if each(false, true) {
    player.press("h")
    player.wait(100)
    expect player.app.game.results.is_empty()
  }

  player.press(each("\r", "p"))
  expect player.message() == "Yours! 8 irises for $14.40." and player.till() == "$85.60"
}

test "a bid that's left or raised above the running clock buys at once, at the clock's price" {
  var player = player_at_78()
  player.wait_for_clock()
  player.wait_for_price(80)
  player.press(each("b" + up, up + "b"))
  expect player.message() == "Yours! 8 irises for $12.80."
}

test "a bid at the opening price waits for the clock to start" {
  var player = Player(seed: 179)
  player.press(left.repeat(2) + up.repeat(17) + "\rb")
  player.wait(43)
  expect player.message().ends_with("Get ready… Bid left at 180%") and player.till() == "$100.00"
  player.wait(1)
  expect player.message() == "Yours! 8 irises for $28.80."
  player.press(down.repeat(31))
  expect player.price() == "30%"
}

test "a bid at the lowest price gets a cart that nobody else wants" {
  var player = Player.in_game(with_limits([]))
  player.press(down.repeat(14) + "b")
  player.wait_for_sale()
  expect player.message() == "Yours! 9 tulips for $5.40."
}

test "a bid waits until the till can pay, or until a delivery raises the cash" {
  var player = player_before_lilies()
  player.press(up.repeat(4) + "b")
  player.wait_for_clock()
  player.wait_for_price(115)
  player.press(" ")
  expect player.message() == "Going, going… Bid left at 120%"
  if each(false, true) {
    player.press("2")
    expect player.screen.contains("Delivered The big apology")
    expect player.message() == "Yours! 12 lilies for $55.20." and player.till() == "$47.20"
  } else {
    player.wait_for_sale()
    expect player.message() == "Yours! 12 lilies for $51.36." and player.till() == "$0.04"
  }
}

test "a saved season keeps its bid, which waits until the player carries on" {
  var before = player_paused_with_bid()
  before.press("q")
  var player = before.restarted()
  player.press("b\r")
  player.wait(100)
  expect player.message() == "Paused. Bid left at 100%"
  player.press("\r")
  expect player.message() == "Yours! 8 irises for $14.40."
}

test "the price, the bid, the advice and the keys are all shown at once" {
  var player = Player(seed: 179)
  player.buy_carts([2])
  player.wait_for_cart(4)
  advice = player.advice()
  player.press("b" + each("", "p"))
  expect advice.size == 3 and player.advice() == advice
  expect player.price() == "100%: $5.00 the cart" and player.message().ends_with("Bid left at 100%")
  keys = player.screen.lines()[23]
  expect keys.contains("B bid") and keys.contains("H help") and keys.contains("quit")
}

// Two players of one season. `by_hand` never presses B or an arrow. This keeps the price and the
// bid for them, by the rules in README.md, and presses Space just when a bid should buy.
type Twins { bidder: Player, by_hand: Player, price: Int = 100, has_bid: Bool = false }

fn Twins.press(edit self, key: Str) {
  @bidder.press(key)
  step = [(up, 5), (down, -5), (right, 1), (left, -1)].first_where(arrow => arrow.0 == key)
  if step is some((_, points)) {
    if @is_in_hall() { @price = min(max(@price + points, 30), 180) }
  } else if key == "b" {
    if @is_in_hall() { @has_bid = not @has_bid }
  } else {
    @by_hand.press(key)
  }
}

fn Twins.is_in_hall(self) -> Bool { @by_hand.screen.contains("Your orders") }

// Returns whether a bid has just won.
fn Twins.compare(edit self) -> Bool {
  spent = @by_hand.app.game.player.spent
  if @has_bid and @by_hand.app.game.lot() is some(current) and current.price <= @price {
    @by_hand.press(" ")  // This does nothing unless the clock is running and the till can pay.
  }

  if @by_hand.app.game.phase is not :rolling_in(_) | :bidding(_) { @has_bid = false }
  expect is_same(@bidder.app.game, @by_hand.app.game) and @bidder.app.beats == @by_hand.app.beats
  expect @bidder.screen.contains("Bid left at {@price}%") == (@has_bid and @is_in_hall())
  expect @bidder.screen.contains("Your price {@price}%") == @is_in_hall()
  @by_hand.app.game.player.spent > spent
}

test "whatever is pressed, a bid does just what Space would at its price, or nothing at all" {
  set_time_limit(120s)
  var wins_on_time = 0, wins_on_key = 0
  for seed in 0..6 {
    var twins = Twins { bidder: Player(seed: seed), by_hand: Player(seed: seed) }
    var rng = random.new(seed)
    keys = [
      "\r",
      "\r",
      "\r",
      "b",
      "b",
      "b",
      up,
      up,
      down,
      left,
      right,
      "1",
      "2",
      "p",
      "h",
      "n",
      " ",
    ]
    for _ in 0..300 {
      if rng.below(40) == 0 {
        twins.bidder.quit_and_return()
        twins.by_hand.quit_and_return()
      } else {
        twins.press(keys[rng.below(keys.size)])
      }

      if twins.compare() { wins_on_key += 1 }
      for _ in 0..rng.below(20) {
        twins.bidder.wait(1)
        twins.by_hand.wait(1)
        if twins.compare() { wins_on_time += 1 }
      }
    }
  }

  expect wins_on_time > 0 and wins_on_key > 0
}
