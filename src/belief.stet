// What a rival has learned about the player. It has only the public sales to go by.
import ./market { Flower, Percent, Rival, Sale }

// A rival remembers the player's last few `buys`, either of each flower or of all together.
pub data Memory { buys: Size, is_by_flower: Bool }

pub table memory(rival: Rival) -> Memory {
  :vera => Memory { buys: 3, is_by_flower: false }
  :piet => Memory { buys: 15, is_by_flower: false }
  :noor => Memory { buys: 3, is_by_flower: true }
}

// The player's buys that a rival should go by. This has its own numbers, so that it checks
// `memory`.
spec fn recalled(rival: Rival, flower: Flower, sales: [Sale]) -> [Sale] {
  noticed =
    sales.filter(sale => sale.buyer is :you and (rival is not :noor or sale.cart.flower == flower))
  noticed[max(noticed.size - if rival is :piet { 15 } else { 3 }, 0)..]
}

// The prices that this rival thinks of when a cart of this flower comes up, oldest first.
pub fn remembered(rival: Rival, flower: Flower, sales: [Sale]) -> List<Percent> {
  claim result == recalled(rival, flower, sales).map(sale => sale.price)

  Memory { buys, is_by_flower } = memory(rival)
  noticed =
    sales.filter(sale => sale.buyer is :you and (not is_by_flower or sale.cart.flower == flower))
  noticed.last_items(buys).map(sale => sale.price)
}

// The price at which this rival expects the player to jump in. It's the middle one of those that it
// remembers, so that one wild buy doesn't fool it, or the higher of two middle ones.
pub fn belief(rival: Rival, flower: Flower, sales: [Sale]) -> Percent? {
  // It's a price at which the player really bought.
  claim if result is some(price) {
    sales.any(sale => sale.buyer is :you and sale.price == price)
  }

  // Every rival has a belief about a flower that the player has bought.
  claim if sales.any(sale => sale.buyer is :you and sale.cart.flower == flower) {
    result is not none
  }

  // At most half of the remembered prices are lower, and fewer than half are higher.
  claim if result is some(price) {
    known = remembered(rival, flower, sales)
    known.count(other => other < price) * 2 <= known.size
      and known.count(other => other > price) * 2 < known.size
  } else {
    recalled(rival, flower, sales).is_empty()
  }

  prices = remembered(rival, flower, sales).sorted()
  proof splits_at(prices, prices.size / 2)
  prices.get(prices.size / 2)
}

// In a sorted list, only the prices before this one can be lower, and only those after it higher.
proof fn splits_at(prices: [Percent], at: Size) {
  require prices.is_sorted()

  claim if at < prices.size {
    prices.count(other => other < prices[at]) <= at
      and prices.count(other => other > prices[at]) < prices.size - at
  }

  if at < prices.size {
    count_join(prices[..at], prices[at..], other => other < prices[at])
    count_join(prices[..at + 1], prices[at + 1..], other => other > prices[at])
    count_range(prices[..at + 1], other => other > prices[at])
  }
}
