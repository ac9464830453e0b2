// What everyone in the auction hall can see: flowers, carts, prices and who bought what.

pub type Cents = Int

// `dollars` is a stem's usual price, and `life` is how many days a fresh one lasts.
pub table Flower | plural: Str | dollars: Int | life: Days {
  daisy          | "daisies"   | 1            | 5
  tulip          | "tulips"    | 2            | 3
  iris           | "irises"    | 2            | 3
  rose           | "roses"     | 3            | 4
  lily           | "lilies"    | 4            | 4
}

pub const opening_price = 180
pub const lowest_price = 30

// A price on the clock, as a percentage of the flower's usual price. That lets a rival compare
// what you paid for daisies with what you might pay for lilies.
pub type Percent = Int where lowest_price <= it <= opening_price

// How long a stem has left. One with 1 day wilts tonight.
pub type Days = Int where 1 <= it <= 5

pub type Stems = Int where 1 <= it <= 12
pub data Cart { flower: Flower, stems: Stems, days: Days }

pub fn Cart.stem_price(self, price: Percent) -> Cents { @flower.dollars * price }

pub fn Cart.cost(self, price: Percent) -> Cents {
  claim result * 100 == @stems * (@flower.dollars * 100) * price
  claim result > 0

  @stems * @stem_price(price)
}

// The highest price on the clock at which this till can pay for the cart.
pub fn Cart.highest_price(self, till: Cents) -> Percent? {
  claim if result is some(price) {
    @cost(price) <= till and (price == opening_price or @cost(price + 1) > till)
  } else {
    @cost(lowest_price) > till
  }

  Percent.of(min(till / (@stems * @flower.dollars), opening_price))
}

pub type Rival = vera | piet | noor
pub type Buyer = you | rival(Rival)

// In the order of their seats.
pub const buyers: [Buyer; 4] = [:you, :rival(:vera), :rival(:piet), :rival(:noor)]

pub fn Buyer.seat(self) -> Size {
  match self {
    :you => 0
    :rival(rival) => 1 + Int(rival)
  }
}

pub data Sale { cart: Cart, buyer: Buyer, price: Percent }

pub fn money(amount: Cents) -> Text {
  sign = if amount < 0 { "-" } else { "" }
  "{sign}${(amount / 100).abs().with_commas()}.{(amount % 100).abs().zero_pad(2)}"
}

expect Cart { flower: :rose, stems: 8, days: 2 }.cost(110) == 2640
expect money(0) == "$0.00" and money(-5) == "-$0.05" and money(123_456) == "$1,234.56"
