// What a rival has learned about the player. It has only the public sales to go by.
import ./market { Flower, Percent, Rival, Sale }

// A rival remembers the player's last few `buys`, either of each flower or of all together.
pub data Memory { buys: Size, is_by_flower: Bool }

pub table memory(rival: Rival) -> Memory {
  :vera => Memory { buys: 3, is_by_flower: false }
  :piet => Memory { buys: 15, is_by_flower: false }
  :noor => Memory { buys: 3, is_by_flower: true }
}

// The prices that this rival thinks of when a cart of this flower comes up, oldest first.
pub fn remembered(rival: Rival, flower: Flower, sales: [Sale]) -> List<Percent> {
  Memory { buys, is_by_flower } = memory(rival)
  noticed =
    sales.filter(sale => sale.buyer is :you and (not is_by_flower or sale.cart.flower == flower))
  noticed.last_items(buys).map(sale => sale.price)
}

// The price at which this rival expects the player to jump in. It's the middle one of those that it
// remembers, so that one wild buy doesn't fool it, or the higher of two middle ones.
pub fn belief(rival: Rival, flower: Flower, sales: [Sale]) -> Percent? {
  // It's a price at which the player really bought.
  claim if result is some(price) {
    sales.any(sale => sale.buyer is :you and sale.price == price)
  }

  // Every rival has a belief about a flower that the player has bought.
  claim if sales.any(sale => sale.buyer is :you and sale.cart.flower == flower) {
    result is not none
  }

  prices = remembered(rival, flower, sales).sorted()
  prices.get(prices.size / 2)
}
