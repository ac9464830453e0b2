const roses = Cart { flower: :rose, stems: 8, days: 3 }

fn after_ticks(ticks: Int, bids: List<Bid>) -> Lot {
  var lot = Lot.new(roses, bids)
  for _ in 0..ticks { lot.tick() }
  lot
}

test "the player wins one step above a rival's limit, and is too late at it" {
  var early = after_ticks(79, [Bid { rival: :vera, limit: 100 }])
  var late = after_ticks(80, [Bid { rival: :vera, limit: 100 }])
  early.buy()
  late.buy()
  expect early.sale() == Sale { cart: roses, buyer: :you, price: 101 }
  expect late.sale() == Sale { cart: roses, buyer: :rival(:vera), price: 100 }
}

test "the highest limit wins, and the earlier bid breaks a tie" {
  lot = after_ticks(200, [
    Bid { rival: :vera, limit: 90 },
    Bid { rival: :noor, limit: 120 },
    Bid { rival: :piet, limit: 120 },
  ])
  expect lot.sale() == Sale { cart: roses, buyer: :rival(:noor), price: 120 }
}

test "a cart that nobody wants can be bought at the lowest price, and then leaves unsold" {
  var lot = after_ticks(150, [])
  lot.buy()
  expect lot.sale() == Sale { cart: roses, buyer: :you, price: 30 }
  expect after_ticks(151, []).state is :unsold
}

test "letting a cart go ends the same way as waiting" (bids: List<Bid>, ticks: u8) {
  var lot = after_ticks(Int(ticks), bids)
  lot.let_go()
  expect lot == after_ticks(151, bids)
}
