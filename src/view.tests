import ./app { playing }
import ./game { with_limits }
import ./lot { Limit, LimitPrice }
import ./market
import ./testing/player { Player, down, left, right, up }

test "the morning waits for Enter, and shows the carts and the orders" {
  var player = Player()
  player.wait(200)
  player.press(" n")
  expect player.app.game.phase is :morning and player.screen.contains("Week 1 of 4, Monday")
  expect player.app.game.carts.all(
    cart => player.screen.contains("{cart.stems} {cart.flower.plural}")
  )
  expect player.app.game.player.orders.all(order => player.screen.contains(order.bouquet.title))
}

test "Space buys at the price on the screen, and only while it's falling" {
  var player = Player()
  player.press("\r ")
  player.wait_for_clock()
  player.wait(10)
  cart = player.app.game.carts[0]
  cost = market.money(cart.stems * cart.flower.dollars * 170)
  player.press("  ")
  expect player.app.game.sales == [market.Sale { cart, buyer: :you, price: 170 }]
  expect player.screen.contains("Yours! {cart.stems} {cart.flower.plural} for {cost}.")
  expect player.screen.contains("This week -{cost}")
}

// The whole page as the cart rolls in, after the clock has run for a while, and once it has gone.
fn pages(limits: List<Limit>, ticks: u8, buys: Bool) -> List<List<List<tui.Run>>> {
  var app = playing(with_limits(limits))
  rolling_in = page(app).runs()
  app.advance()
  for _ in 0..ticks {
    if app.game.phase is :bidding(_) { app.beat() }
  }

  later = page(app).runs()
  if buys { app.buy() } else { app.let_go() }
  [rolling_in, later, page(app).runs()]
}

test "no text or color depends on a losing limit" (
  offers: [(LimitPrice, Bool); 3],
  ticks: u8,
  buys: Bool,
) {
  limits = market.Rival.all.map(rival => Limit {
    rival,
    price: offers[Int(rival)].0,
    is_aimed: offers[Int(rival)].1,
  })

  best = limits.sorted_by(limit => -limit.price)[0]
  winning: List<Limit> = if buys and 180 - Int(ticks) > best.price { [] } else { [best] }
  expect pages(limits, ticks, buys) == pages(winning, ticks, buys)
}

test "N lets one cart go, however often it's pressed" {
  var player = Player()
  player.press("\r")
  player.press(each("nnn", "N"))
  expect player.app.game.results.size == 1 and player.app.game.player.spent == 0
}

test "it takes a second Q to quit" {
  var player = Player()
  player.press("q")
  expect not player.session.has_quit() and player.screen.contains("save and quit")
  player.press("q")
  expect player.session.has_quit()
}

test "Q quits at once in a window that's too small" {
  var player = Player((79, 24))
  player.press("q")
  expect player.session.has_quit()
}

test "a larger window has the same page in its middle" {
  (size, column, row) = each(((100, 30), 10, 3), ((81, 25), 0, 0))
  var expected = Frame.new(size)
  expected.put_frame(column, row, Player().frame)
  expect Player(size).frame.runs() == expected.runs()
}

test "a screen of any size can be drawn" (columns: u8, rows: u8) {
  player = Player((Int(columns), Int(rows)))
  expect player.screen.contains("Your orders") == (columns >= 80 and rows >= 24)
}

test "without B, only Space spends money, whatever else is pressed" (seed: u32, choices: [u8; 40]) {
  var player = Player()
  player.app = App.new(Int(seed))
  for choice in choices {
    keys = ["\r", "\r", " ", "n", "1", "2", "3", "p", "h", "c", "x", up, down, left, right]
    key = keys[choice % keys.size]
    spent = player.app.game.player.spent
    player.press(key)
    if player.app.mode is :playing {
      for _ in 0..choice / 4 { player.app.beat() }
    }

    expect key == " " or player.app.game.player.spent == spent
  }
}
