import ../advice { check_advice }
import ../game { with_shop }
import ../market { Percent }
import ../testing/pages { read_row }
import ../testing/play { play_cart }
import ../testing/player { Player }
import ./hall { filled_at_closing, hall_text, lilies, morning_of, shop_short_of_daisies }

test "the book lists the dearer of two same-day orders first" {
  player = Player(seed: 17)
  expect player.order_without_recipe(1) == "1 The big apology $56.00 tomorrow"
  expect player.order_without_recipe(2) == "2 First date $27.00 tomorrow"
  expect player.order_without_recipe(3).starts_with("3 Delft blue $31.00")
}

test "the book lists a sooner order above dearer ones, and a tie as it came in" {
  player = Player(seed: 133)
  expect player.order_without_recipe(1) == "1 Spring morning $41.00 in 2 days"
  expect player.order_without_recipe(2) == "2 Hotel lobby $58.00 in 3 days"
  expect player.order_without_recipe(3) == "3 The big apology $58.00 in 3 days"
}

test "a ready order's row still says when it's due" {
  var player = Player(seed: 179)
  player.buy_carts([2])
  expect player.order_without_recipe(2) == "2 The big apology $51.00 in 2 days ready!"
}

test "an order isn't called ready if the one above it will take its stems" {
  var game = with_shop(shop_short_of_daisies(), [lilies])
  play_cart(edit game, 180)
  page = hall_text(game)
  game.advance()
  expect hall_text(game).contains("Too late   Wedding arch")
  expect read_row(page, 17).ends_with("$74.00 today ready!")
  expect read_row(page, 18).ends_with("$73.00 today")
}

test "the hall promises just the orders that closing the shop would fill" (
  seed: u32,
  targets: [Percent?; 20],
) {
  var game = Game.new(Int(seed))
  for target in targets {
    while game.phase is not :bidding(_) { game.advance() }
    _ = check_advice(game)
    play_cart(edit game, target)
    page = hall_text(game)
    for position, order in game.player.orders {
      expect read_row(page, 17 + position).ends_with("ready!") == filled_at_closing(game).has(order)
    }
  }
}

test "an order that's due after the season's last day is due by Friday" {
  (today, dues) = each(
    (14, ["today", "tomorrow", "in 2 days", "in 3 days"]),
    (16, ["today", "tomorrow", "in 2 days", "in 3 days"]),
    (17, ["today", "tomorrow", "in 2 days", "by Friday"]),
    (18, ["today", "tomorrow", "by Friday", "by Friday"]),
    (19, ["today", "by Friday", "by Friday", "by Friday"]),
  )

  var seen = Set<Int>()
  for seed in 0..10 {
    game = morning_of(seed, today)
    for position, order in game.player.orders {
      expect read_row(hall_text(game), 17 + position).ends_with(".00 {dues[order.due - today]}")
      seen.add(order.due - today)
    }
  }

  expect seen.size == 4
}
