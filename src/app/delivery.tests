// Orders that go out by their numbers, and at closing.
import random
import ../game { rich_game }
import ../market { money }
import ../order { Order }
import ../screen/farewell { farewell }
import ../testing/play { by_value, play_cart }
import ../testing/player { Player }

test "an order's number delivers it, but only once it's ready" {
  var player = Player.in_game(rich_game(1))
  player.press("123")
  expect player.app.game.player.orders.size == 3 and player.screen.contains("still short of stems")
  while not player.screen.contains("ready!") {
    player.wait_for_clock()
    player.press(" ")
  }

  shop = player.app.game.player
  position = shop.orders.find_where(order => shop.can_fill(order)) else panic("one is ready")
  player.press("{position + 1}")
  expect player.app.game.player.takings == shop.orders[position].pay
  expect player.screen.contains("Delivered {shop.orders[position].bouquet.title}")
}

test "each number tries its own order, but not during a pause" {
  var player = Player()
  number = each(1..=3)
  player.press("p{number}p")
  expect not player.screen.contains("short of stems")
  player.press("{number}")
  title = player.app.game.player.orders[number - 1].bouquet.title
  expect player.screen.contains("{title} is still short of stems")
}

test "an order isn't said to be short once the cart that finishes it is bought" {
  // The third cart has the irises for the second order, and the fifth has its lilies.
  var player = Player()
  for keys in ["n", "n", " ", "n", "2 "] {
    player.wait_for_clock()
    player.press(keys)
  }

  expect player.screen.lines()[18].contains("ready!")
  expect not player.screen.contains("still short of stems")
}

test "the order that's chosen is the one delivered, and the farewell gives the profit" {
  // These ten carts have the stems for any of the three orders.
  var game = rich_game(1)
  for _ in 0..10 { play_cart(edit game, 180) }
  number = each(1..=3)
  chosen = game.player.orders[number - 1]
  var app = playing(game)
  app.deliver(number)
  expect app.game.player.orders == game.player.orders.filter(order => order != chosen)

  cost = game.carts.sum(cart => cart.stems * cart.flower.dollars * 180)
  expect farewell(app.game).contains("Profit in all: {money(chosen.pay - cost)}.")
}

// Orders 1 and 2 are ready, and order 3 could be filled with the stems of either.
fn player_with_two_ready() -> Player {
  var player = Player(seed: 273)
  player.buy_carts([2, 3, 7])
  expect player.till() == "$6.40" and player.screen.count("ready!") == 2
  player
}

test "1 and then 2 deliver the first two orders, and the third keeps its number" {
  var player = player_with_two_ready()
  player.press("12")
  expect player.till() == "$72.40"
  expect player.order_row(1) == "1 Spring morning $35.00 delivered"
  expect player.order_row(2) == "2 Get well soon $31.00 delivered"
  expect player.order_without_recipe(3) == "3 Delft blue $30.00 in 3 days"
}

test "a delivered order's number does nothing, even after a restart, until the auction is over" {
  var player = player_with_two_ready()
  player.press("22")
  expect player.till() == "$37.40" and player.screen.contains("Delivered Get well soon")

  player.quit_and_return()
  player.press("\r")
  before = copy player.screen
  player.press("2")
  expect player.screen == before and player.order_row(2) == "2 Get well soon $31.00 delivered"

  player.finish_morning()
  expect player.evening("Delivered") == ["Spring morning, for $35.00"] and player.till() == "$72.40"
  expect player.order_without_recipe(1).starts_with("1 Delft blue") and player.order_row(2) == ""
  player.press("1")
  expect player.screen.contains("Delft blue is still short of stems")
}

// Presses an order's number, and checks that just that order goes out, if it's open and can.
// Returns whether it did.
fn Player.check_number(edit self, numbered: [Order], number: Int) -> Bool {
  before = copy @app.game.player
  @press("{number}")
  due = before.orders.filter(order => numbered.get(number - 1) == order and before.can_fill(order))
  expect @app.game.player.orders == before.orders.filter(order => not due.has(order))
  expect @app.game.player.takings == before.takings + due.sum(order => order.pay)
  for at, order in numbered {
    expect @order_row(at + 1).starts_with("{at + 1} {order.bouquet.title} ")
    expect @order_row(at + 1).ends_with("delivered") == not @app.game.player.orders.has(order)
  }

  not due.is_empty()
}

test "whatever has been delivered, and across restarts, each order keeps its number and its row" {
  var later_deliveries = 0
  for seed in 0..12 {
    var player = Player(seed: seed), rng = random.new(seed), numbered = List<Order>()
    while player.app.game.phase is not :week_over {
      game = copy player.app.game
      if game.phase is :morning | :evening(_) { numbered = game.player.orders }

      // Ready orders are left to pile up, so that there's often a wrong one to deliver.
      if rng.below(12) == 0 {
        for _ in 0..3 {
          has_gap = player.app.game.player.orders.size < numbered.size
          if player.check_number(numbered, rng.between(1, 3)) and has_gap { later_deliveries += 1 }
          if rng.below(4) == 0 {
            player.quit_and_return()
            if player.app.mode is :paused { player.press("\r") }
          }
        }
      }

      if game.phase is :bidding(current) {
        target = by_value(game, current.cart, 140) else 0
        while player.app.game.phase is :bidding(now) {
          if now.price <= target { player.app.buy() }
          player.app.beat()
        }
      } else {
        player.app.advance()
      }
    }
  }

  expect later_deliveries >= 5
}

test "closing delivers the dearer of two same-day orders, unless the player has chosen the other" {
  var player = Player(seed: 17)
  player.finish_morning()
  player.press("\r")
  player.buy_carts([1])
  player.wait_for_cart(7)
  expect player.advice()[1..] == [("to finish a $56.00 order", :green)]
  player.press(" ")
  if each(false, true) {
    player.press("2")
    expect player.screen.contains("Delivered First date, for $27.00")
    player.finish_morning()
    expect player.evening("Delivered").is_empty()
    expect player.evening("Too late") == ["The big apology"]
  } else {
    player.finish_morning()
    expect player.evening("Delivered") == ["The big apology, for $56.00"]
    expect player.evening("Too late") == ["First date"]
  }
}

test "the evening says which orders came too late" {
  var player = Player()
  while player.app.game.player.missed == 0 {
    player.press("\r")
    player.finish_morning()
  }

  expect player.screen.count("Too late") == player.app.game.player.missed
  expect player.screen.contains("wilting tomorrow")
}
