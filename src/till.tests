// What the player can pay for, and when the till changes.
import ./testing/player { player_before_lilies }

test "Space buys nothing that the till can't pay for, and isn't remembered" {
  var player = player_before_lilies()
  player.wait_for_clock()
  player.wait_for_price(108)
  player.press(" ")
  expect player.screen.contains("You can pay from 107%") and player.till() == "$51.40"
  player.wait(1)
  expect player.screen.contains("107% of usual") and not player.screen.contains("You can pay")
  player.wait_for_price(30)
  expect player.screen.contains("Vera buys at 64%.") and player.till() == "$51.40"
}

test "a cart is paid for at once, and the evening's orders pay in" {
  var player = player_before_lilies()
  player.wait_for_clock()
  player.wait_for_price(108)
  player.press(" ")
  player.wait(1)
  player.press(" ")
  expect player.screen.contains("Yours! 12 lilies for $51.36.") and player.till() == "$0.04"
  expect not player.screen.contains("You can")
  player.wait_for_cart(7)
  expect player.screen.contains("You can't afford it")
  player.finish_morning()
  expect player.evening("Delivered") == ["The big apology, for $51.00"]
  expect player.till() == "$51.04"
}

test "delivering early raises the cash for the cart that's in the hall" {
  var player = player_before_lilies()
  player.press("2")
  expect player.screen.contains("Delivered The big apology") and player.till() == "$102.40"
  expect not player.screen.contains("You can")
  player.wait_for_clock()
  player.press(" ")
  expect player.screen.contains("Yours! 12 lilies") and player.till() == "$16.00"
}
