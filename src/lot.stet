// One cart under the clock.
import ./market { Buyer, Cart, Percent, Rival, Sale, lowest_price, opening_price }

// A limit is below the opening price, so the player always has a chance to buy.
pub type LimitPrice = Int where lowest_price <= it < opening_price

// The price at which a rival will jump in. `is_aimed` says that it was set just to get ahead of the
// player. Only the player leaves a *bid*, which is in app/bid.stet.
pub data Limit { rival: Rival, price: LimitPrice, is_aimed: Bool = false }

pub type State = falling | sold(Buyer) | unsold

pub type Lot {
  pub readonly cart: Cart,
  pub readonly limits: List<Limit>,
  pub readonly price: Percent = opening_price,
  pub readonly state: State = :falling,
}
  // The limits are sealed when the lot is made.
  claim every method { @limits == old @limits and @cart == old @cart }
  // A cart is sold once, and its price then stands.
  claim every method {
    if (old @state) is not :falling { @state == old @state and @price == old @price }
  }
  // The clock never passes a rival's limit. A rival pays exactly its own, and no earlier one was as
  // high.
  claim match @state {
    :falling | :sold(:you) => @limits.all(limit => limit.price < @price)
    :sold(:rival(winner)) => @limits.all(limit => limit.price <= @price)
      and @limits.first_where(limit => limit.price == @price)?.rival == winner
    :unsold => @limits.is_empty()
  }

// If two limits are equal, the earlier one wins.
pub fn Lot.new(cart: Cart, take limits: List<Limit>) -> Lot {
  claim result.cart == cart and result.limits == limits
  claim result.state is :falling and result.price == opening_price

  Lot { cart, limits }
}

// Lowers the price by one step, and sells the cart to a rival whose limit that reaches.
pub fn Lot.tick(edit self) {
  claim if (old @state) is :falling {
    @state is not :sold(:you)
      and if old @price == lowest_price { @state is :unsold } else { @price == old @price - 1 }
  }

  if @state is not :falling { return }
  if @price == lowest_price {
    @state = :unsold
    return
  }

  @price -= 1
  if @limits.first_where(limit => limit.price == @price) is some(limit) {
    @state = :sold(:rival(limit.rival))
  }
}

// The player jumps in.
pub fn Lot.buy(edit self) {
  claim @price == old @price
  claim if (old @state) is :falling { @state is :sold(:you) }

  if @state is :falling { @state = :sold(:you) }
}

// Runs the clock down without the player.
pub fn Lot.let_go(edit self) {
  claim @state is not :falling
  claim if (old @state) is :falling { @state is not :sold(:you) }

  while @state is :falling { @tick() }
}

pub fn Lot.sale(self) -> Sale? {
  :sold(buyer) = @state else return none
  Sale { cart: @cart, buyer, price: @price }
}
