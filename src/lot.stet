// One cart under the clock.
import ./market { Buyer, Cart, Percent, Rival, Sale, lowest_price, opening_price }

// A limit is below the opening price, so the player always has a chance to buy.
pub type Limit = Int where lowest_price <= it < opening_price

// `is_aimed` says that the limit was set just to get ahead of the player.
pub data Bid { rival: Rival, limit: Limit, is_aimed: Bool = false }

pub type State = falling | sold(Buyer) | unsold

pub type Lot {
  pub readonly cart: Cart,
  pub readonly bids: List<Bid>,
  pub readonly price: Percent = opening_price,
  pub readonly state: State = :falling,
}
  // The limits are sealed when the lot is made.
  claim every method { @bids == old @bids and @cart == old @cart }
  // A cart is sold once, and its price then stands.
  claim every method {
    if (old @state) is not :falling { @state == old @state and @price == old @price }
  }
  // The clock never passes a rival's limit. A rival pays exactly its own, and no earlier bid was as
  // high.
  claim match @state {
    :falling | :sold(:you) => @bids.all(bid => bid.limit < @price)
    :sold(:rival(winner)) => @bids.all(bid => bid.limit <= @price)
      and @bids.first_where(bid => bid.limit == @price)?.rival == winner
    :unsold => @bids.is_empty()
  }

// If two limits are equal, the earlier bid wins.
pub fn Lot.new(cart: Cart, take bids: List<Bid>) -> Lot {
  claim result.cart == cart and result.bids == bids
  claim result.state is :falling and result.price == opening_price

  Lot { cart, bids }
}

// Lowers the price by one step, and sells the cart to a rival whose limit that reaches.
pub fn Lot.tick(edit self) {
  claim if (old @state) is :falling {
    @state is not :sold(:you)
      and if old @price == lowest_price { @state is :unsold } else { @price == old @price - 1 }
  }

  if @state is not :falling { return }
  if @price == lowest_price {
    @state = :unsold
    return
  }

  @price -= 1
  if @bids.first_where(bid => bid.limit == @price) is some(bid) {
    @state = :sold(:rival(bid.rival))
  }
}

// The player jumps in.
pub fn Lot.buy(edit self) {
  claim @price == old @price
  claim if (old @state) is :falling { @state is :sold(:you) }

  if @state is :falling { @state = :sold(:you) }
}

// Runs the clock down without the player.
pub fn Lot.let_go(edit self) {
  claim @state is not :falling
  claim if (old @state) is :falling { @state is not :sold(:you) }

  while @state is :falling { @tick() }
}

pub fn Lot.sale(self) -> Sale? {
  :sold(buyer) = @state else return none
  Sale { cart: @cart, buyer, price: @price }
}
