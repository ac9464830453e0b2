import codec
import random
import ./game { is_same }
import ./testing/play { by_value }

pub fn playing(game: Game) -> App { App { game, mode: :playing } }

pub fn load(file: [u8], new_seed: Int = 0) -> App {
  App.from_save(Save.from_file(file) else panic("there's no whole save"), new_seed)
}

test "a cart stands for 44 beats before its clock starts, and for 36 after its sale" {
  var app = playing(Game.new(1))
  app.advance()
  for _ in 0..44 {
    expect app.game.phase is :rolling_in(_)
    app.beat()
  }

  expect app.game.phase is :bidding(current) and current.price == 180
  app.beat()
  if each(true, false) { app.buy() } else { app.let_go() }
  for _ in 0..36 {
    expect app.game.phase is :settled(_)
    app.let_go()  // A late N doesn't hold up the next cart.
    app.beat()
  }

  expect app.game.phase is :rolling_in(_)
}

// Does one thing, as a player might who buys with some care, and now and then presses a stray key.
pub fn act(edit app: App, edit rng: random.Rng) {
  match rng.below(400) {
    0 => app.buy()
    1 => app.let_go()
    2..=20 => if app.game.player.orders.get(rng.below(3)) is some(order) {
      app.fill(app.game.numbered_orders().find(order) else panic("an open order has a number"))
    }
    else => if app.game.phase is :bidding(current)
        and by_value(app.game, current.cart, 110) is some(price)
        and current.price <= price
        and app.game.player.can_pay(current.cart, current.price) {
      app.buy()
    } else if app.game.phase is :bidding(_) or app.is_running() and rng.below(4) > 0 {
      app.beat()
    } else {
      app.advance()
    }
  }
}

fn reloaded(app: App) -> App { load(app.to_save().to_file()) }

test "a season that's saved and loaded again and again stays the same as one that never was" {
  var phases = Set<Text>(), weeks = Set<Int>()
  for seed in 0..8 {
    var stayed = App.new(seed), left = App.new(seed)
    var one = random.new(seed), other = random.new(seed), breaks = random.new(-seed)
    while stayed.game.phase is not :season_over {
      act(edit stayed, edit one)
      act(edit left, edit other)
      if breaks.below(if stayed.is_running() { 1500 } else { 4 }) > 0 { continue }

      left = reloaded(left)
      expect is_same(left.game, stayed.game) and left.beats == stayed.beats
      phases.add(phase_name(left.game))
      weeks.add(left.game.week())
    }

    expect is_same(left.game, stayed.game) and is_same(reloaded(left).game, stayed.game)
    phases.add(phase_name(left.game))
  }

  expect phases.size == 7 and weeks.size == 4
}

fn phase_name(game: Game) -> Text {
  match game.phase {
    :morning => "morning"
    :rolling_in(_) => "rolling in"
    :bidding(_) => "bidding"
    :settled(_) => "settled"
    :evening(_) => "evening"
    :week_over => "report"
    :season_over => "last screen"
  }
}

// A save holds only moves, so a change to the rules or the deal changes the seasons that players
// have saved. If any of these three tests fails, old saves need to be converted or refused.
test "a file that the first release with saves wrote still opens" {
  hex = "8334071e0ae9ec783ec0b154c0474ec0b154c0b154c0f26b"
    + "c0be12c0b154c0474ec0b154c0474ec0b154c0474ec0b154c0b154"
    + "c0f26b".repeat(48)
    + "0018b3a668c17e"
  file = codec.from_hex(hex) else panic("it should be hex")
  app = load(file)
  game = app.game
  expect game.seed == 179 and game.player.till == 51_67 and game.lot()?.price == 132
  expect app.price == 100 and not app.has_bid
}

test "the same moves give the season that they did in that release" {
  var app = App.new(6), rng = random.new(6)
  while app.game.phase is not :season_over { act(edit app, edit rng) }
  expect app.game.week() == 4
  expect market.buyers.map(buyer => app.game.shop(buyer).till) == [218, 19415, 24263, 23702]
}

// This player pressed 1 and then 2, when a number was a place among the orders that were left.
test "a file with deliveries, from before orders kept their numbers, opens as it was left" {
  hex = "8534071e0aa0166e4ee9ec73c0b154c0474ec0b154c0b154c0be12c0b154c0b154c0be12c0b154c0474e"
    + "c0b154c0474ec0b154c0474ec0b154c0b154c0be12c1a2d300c1a2d301060018b419110162e2d73d"
  file = codec.from_hex(hex) else panic("it should be hex")
  shop = load(file).game.player
  expect shop.till == 71_40 and shop.orders.map(order => order.bouquet) == [:get_well]
  expect shop.buckets.map(bucket => bucket.stems.size) == [8, 3, 1, 0, 0]
}
