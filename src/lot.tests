const roses = Cart { flower: :rose, stems: 8, days: 3 }

fn after_ticks(ticks: Int, limits: List<Limit>) -> Lot {
  var lot = Lot.new(roses, limits)
  for _ in 0..ticks { lot.tick() }
  lot
}

test "the player wins one step above a rival's limit, and is too late at it" {
  var early = after_ticks(79, [Limit { rival: :vera, price: 100 }])
  var late = after_ticks(80, [Limit { rival: :vera, price: 100 }])
  early.buy()
  late.buy()
  expect early.sale() == Sale { cart: roses, buyer: :you, price: 101 }
  expect late.sale() == Sale { cart: roses, buyer: :rival(:vera), price: 100 }
}

test "the highest limit wins, and the earlier one breaks a tie" {
  lot = after_ticks(200, [
    Limit { rival: :vera, price: 90 },
    Limit { rival: :noor, price: 120 },
    Limit { rival: :piet, price: 120 },
  ])
  expect lot.sale() == Sale { cart: roses, buyer: :rival(:noor), price: 120 }
}

test "a cart that nobody wants can be bought at the lowest price, and then leaves unsold" {
  var lot = after_ticks(150, [])
  lot.buy()
  expect lot.sale() == Sale { cart: roses, buyer: :you, price: 30 }
  expect after_ticks(151, []).state is :unsold
}

test "letting a cart go ends the same way as waiting" (limits: List<Limit>, ticks: u8) {
  var lot = after_ticks(Int(ticks), limits)
  lot.let_go()
  expect lot == after_ticks(151, limits)
}
