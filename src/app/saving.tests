// When a season is saved, what happens if that fails, and what comes back. The tests that need the
// real file are in main.tests and windows.tests.
import codec
import random
import ../game { Game, is_same }
import ../market
import ../testing/play { by_value }
import ../testing/player { Player }

test "the season is saved after every cart, delivery and evening" {
  var player = Player(seed: 179)
  player.buy_carts([2])
  expect is_same(player.restarted().app.game, player.app.game)
  player.wait_for_cart(3)
  player.wait(7)
  player.press("2")
  expect player.till() == "$102.40" and is_same(player.restarted().app.game, player.app.game)

  // The carts that follow go to rivals or to nobody, in their own time or at N.
  while player.app.game.results.size < 10 {
    player.wait_for_clock()
    if player.app.game.results.size % 2 == 0 { player.press("n") } else { player.wait_for_price(0) }
    expect is_same(player.restarted().app.game, player.app.game)
  }

  player.finish_morning()
  expect player.restarted().app.game.phase is :evening(_)
}

test "a saved season is replaced only once the player has confirmed it" {
  var before = Player(seed: 179)
  before.buy_carts([2])
  var player = before.restarted()
  expect player.screen.contains("Week 1 of 4, Monday") and player.screen.contains("$51.40")
  player.press("y 1hn")
  expect player.screen.contains("This one will be lost")
  player.press(each("n", "\r"))
  player.wait(100)
  expect player.screen.contains("Press Enter to carry on") and player.file == before.file
  expect is_same(player.app.game, before.app.game)

  player.press("ny")
  expect player.till() == "$100.00" and is_same(player.restarted().app.game, Game.new(5))
}

test "a season that was left in the evening comes back as it was, and isn't paused" {
  var before = Player()
  before.finish_morning()
  var player = before.restarted()
  player.press("\r")
  expect player.screen == before.screen
}

test "a failed save is noted while play goes on, until one works" {
  var player = Player(seed: 179)
  player.is_disk_full = true
  player.buy_carts([2])
  player.wait_for_cart(4)
  expect player.screen.contains("Couldn't save the season") and player.advice().size == 3
  expect player.screen.contains("Week 1 of 4, Monday") and player.till() == "$51.40"

  player.is_disk_full = false
  player.press("n")
  expect not player.screen.contains("Couldn't save")
  expect is_same(player.restarted().app.game, player.app.game)
}

test "every way of quitting warns first if the season can't be saved, even if it last could" {
  (keys, size) = each(
    ("qq", (80, 24)),
    ("pq", (80, 24)),
    ("hq", (80, 24)),
    ("\x03", (80, 24)),
    ("q", (79, 24)),
    ("\x03", (79, 24)),
  )

  var player = Player()
  player.wait_for_clock()
  player.session.resize(size)
  player.look()
  player.is_disk_full = true
  player.press(keys)
  player.wait(20)
  expect player.screen.contains("Couldn't save") and not player.session.has_quit()
  expect player.app.game.lot()?.price == 180

  player.press(each("q", "\x03"))
  expect player.session.has_quit()
}

test "a player who carries on after a warning is warned again the next time" {
  var player = Player()
  player.is_disk_full = true
  for _ in 0..2 {
    player.press("qq")
    expect player.screen.contains("will be lost") and player.screen.contains("flowers.save")
    player.press("\r")
    expect player.screen.contains("Your orders") and not player.session.has_quit()
  }
}

// Does one thing, as a player might who buys with some care, and now and then presses a stray key.
fn act(edit app: App, edit rng: random.Rng) {
  match rng.below(400) {
    0 => app.buy()
    1 => app.let_go()
    2..=20 => if app.game.player.orders.get(rng.below(3)) is some(order) {
      at = app.game.numbered_orders().find(order) else panic("an open order has a number")
      app.deliver(at + 1)
    }
    else => if app.game.phase is :bidding(current)
        and by_value(app.game, current.cart, 110) is some(price)
        and current.price <= price
        and app.game.player.can_pay(current.cart, current.price) {
      app.buy()
    } else if app.game.phase is :bidding(_) or app.is_running() and rng.below(4) > 0 {
      app.beat()
    } else {
      app.advance()
    }
  }
}

fn reloaded(app: App) -> App { load(app.to_save().to_file()) }

fn phase_name(game: Game) -> Text {
  match game.phase {
    :morning => "morning"
    :rolling_in(_) => "rolling in"
    :bidding(_) => "bidding"
    :settled(_) => "settled"
    :evening(_) => "evening"
    :week_over => "report"
    :season_over => "last screen"
  }
}

test "a season that's saved and loaded again and again stays the same as one that never was" {
  var phases = Set<Text>(), weeks = Set<Int>()
  for seed in 0..8 {
    var stayed = App.new(seed), left = App.new(seed)
    var one = random.new(seed), other = random.new(seed), breaks = random.new(-seed)
    while stayed.game.phase is not :season_over {
      act(edit stayed, edit one)
      act(edit left, edit other)
      if breaks.below(if stayed.is_running() { 1500 } else { 4 }) > 0 { continue }

      left = reloaded(left)
      expect is_same(left.game, stayed.game) and left.beats == stayed.beats
      phases.add(phase_name(left.game))
      weeks.add(left.game.week())
    }

    expect is_same(left.game, stayed.game) and is_same(reloaded(left).game, stayed.game)
    phases.add(phase_name(left.game))
  }

  expect phases.size == 7 and weeks.size == 4
}

// A save holds only moves, so a change to the rules or the deal changes the seasons that players
// have saved. If any of these three tests fails, old saves need to be converted or refused.
test "a file that the first release with saves wrote still opens" {
  hex = "8334071e0ae9ec783ec0b154c0474ec0b154c0b154c0f26b"
    + "c0be12c0b154c0474ec0b154c0474ec0b154c0474ec0b154c0b154"
    + "c0f26b".repeat(48)
    + "0018b3a668c17e"
  file = codec.from_hex(hex) else panic("it should be hex")
  app = load(file)
  game = app.game
  expect game.seed == 179 and game.player.till == 51_67 and game.lot()?.price == 132
  expect app.price == 100 and not app.has_bid
}

test "the same moves give the season that they did in that release" {
  var app = App.new(6), rng = random.new(6)
  while app.game.phase is not :season_over { act(edit app, edit rng) }
  expect app.game.week() == 4
  expect market.buyers.map(buyer => app.game.shop(buyer).till) == [218, 19415, 24263, 23702]
}

// This player pressed 1 and then 2, when a number was a place among the orders that were left.
test "a file with deliveries, from before orders kept their numbers, opens as it was left" {
  hex = "8534071e0aa0166e4ee9ec73c0b154c0474ec0b154c0b154c0be12c0b154c0b154c0be12c0b154c0474e"
    + "c0b154c0474ec0b154c0474ec0b154c0b154c0be12c1a2d300c1a2d301060018b419110162e2d73d"
  file = codec.from_hex(hex) else panic("it should be hex")
  shop = load(file).game.player
  expect shop.till == 71_40 and shop.orders.map(order => order.bouquet) == [:get_well]
  expect shop.buckets.map(bucket => bucket.stems.size) == [8, 3, 1, 0, 0]
}
