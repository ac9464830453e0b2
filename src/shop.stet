// A florist's stems, orders and accounts. The player and the rivals all keep shop by these rules.
import ./bucket { Bucket, a_night_older }
import ./market { Cart, Cents, Days, Flower, Percent, Sale }
import ./order { Day, Order }

pub const opening_till = 100_00

pub type Shop {
  pub readonly buckets: [Bucket; 5],
  // The open orders, in the order that closing tries them.
  pub readonly orders: List<Order> = [],
  pub readonly till: Cents = opening_till,
  pub readonly takings: Cents = 0,
  pub readonly spent: Cents = 0,
  // All the rent that it has paid.
  pub readonly rent: Cents = 0,
  // The week whose rent it couldn't pay, if it's out of business.
  pub readonly out_in: Int? = none,
  pub readonly filled: Int = 0,
  pub readonly missed: Int = 0,
  // How many times the shop has closed.
  pub readonly nights: ProofOnly<Int> = proof_only(0),
  pub readonly purchases: ProofOnly<List<Sale>> = proof_only([]),
  accepted: ProofOnly<List<Order>> = proof_only([]),
  deliveries: ProofOnly<List<Order>> = proof_only([]),
  lapsed: ProofOnly<List<Order>> = proof_only([]),
}
  claim every later in 0..@orders.size, earlier in 0..later {
    not outranks(@orders[later], @orders[earlier])
  }
  // The till holds $100, plus what the orders paid, less the carts and the rent.
  claim @till == 100_00 + @takings - @spent - @rent
  claim every method except [pay_rent] { @rent == old @rent and @out_in == old @out_in }
  // Money comes in only for an order whose whole recipe has left the buckets.
  claim @takings == @deliveries.sum(order => order.pay) and @filled == @deliveries.size
  claim every flower: Flower {
    @buckets[Int(flower)].sold == @deliveries.sum(order => order.bouquet.takes(flower))
  }
  // Stems come in only from a cart that was paid for.
  claim @spent == @purchases.sum(sale => sale.cart.cost(sale.price))
  claim every flower: Flower {
    @buckets[Int(flower)].bought
      == @purchases.sum(sale => if sale.cart.flower == flower { sale.cart.stems } else { 0 })
  }
  // Every order is delivered once, has lapsed after its last day, or is still open.
  claim is_permutation(@accepted, @deliveries + @lapsed + @orders)
  claim @missed == @lapsed.size and @lapsed.all(order => order.due < @nights)
  // Time passes only when the shop closes.
  claim every method except [close] {
    @nights == old @nights
      and @missed == old @missed
      and every flower: Flower { @bucket(flower).wilted == (old self).bucket(flower).wilted }
  }

// Whether an order has the better right to stems: it's due sooner, or on the same day for more pay.
spec fn outranks(order: Order, other: Order) -> Bool {
  order.due < other.due or order.due == other.due and order.pay > other.pay
}

pub fn Shop.new() -> Shop {
  Shop { buckets: [Bucket.new(), Bucket.new(), Bucket.new(), Bucket.new(), Bucket.new()] }
}

pub fn Shop.bucket(self, flower: Flower) -> read Bucket { @buckets[Int(flower)] }
pub fn Shop.held(self, flower: Flower) -> Size { @bucket(flower).stems.size }

// How many more stems it would take to fill every open order.
pub fn Shop.short_of(self, flower: Flower) -> Int {
  claim (result > 0) == (@held(flower) < @orders.sum(order => order.bouquet.takes(flower)))
  claim result >= 0

  max(@orders.sum(order => order.bouquet.takes(flower)) - @held(flower), 0)
}

pub fn Shop.is_in_business(self) -> Bool { @out_in is none }

// A shop that can't pay it all pays nothing, and goes out of business.
pub fn Shop.pay_rent(edit self, week: Int, amount: Cents) {
  claim identical(self, Shop { ..old self, till: @till, rent: @rent, out_in: @out_in })

  if not @is_in_business() { return }
  if amount <= @till {
    @till -= amount
    @rent += amount
  } else {
    @out_in = week
  }
}

pub fn Shop.can_pay(self, cart: Cart, price: Percent) -> Bool { cart.cost(price) <= @till }

pub fn Shop.receive(edit self, sale: Sale) {
  claim @purchases == old @purchases + [sale]
  claim @held(sale.cart.flower) == (old self).held(sale.cart.flower) + sale.cart.stems
  claim @spent == old @spent + sale.cart.cost(sale.price) and @takings == old @takings
  claim @orders == old @orders

  // The new stems last as long as their cart said, and no other stem is touched.
  claim every flower: Flower {
    arrived = if flower == sale.cart.flower { sale.cart.stems } else { 0 }
    is_permutation(
      @bucket(flower).stems,
      (old self).bucket(flower).stems + List.filled(arrived, sale.cart.days),
    )
  }

  @buckets[Int(sale.cart.flower)].add(sale.cart.stems, sale.cart.days)
  @till -= sale.cart.cost(sale.price)
  @spent += sale.cart.cost(sale.price)
  @purchases = proof_only(@purchases + [sale])
}

// The shop as it would be after this purchase, whether or not its till could pay.
pub fn Shop.after(self, sale: Sale) -> Shop {
  var stocked = copy self
  stocked.receive(sale)
  stocked
}

pub fn Shop.accept(edit self, order: Order) {
  claim is_permutation(@orders, old @orders + [order])

  // The new order goes just above the first that it outranks, so it stays below any that it ties.
  spec place = (old @orders).find_where(open => outranks(order, open)) else (old @orders).size
  claim @orders == (old @orders)[..place] + [order] + (old @orders)[place..]
  claim identical(self, Shop { ..old self, orders: @orders, accepted: proof_only(@accepted) })

  position = @orders.partition_point(
    open => open.due < order.due or open.due == order.due and open.pay >= order.pay
  )
  @orders.insert(position, order)
  @accepted = proof_only(@accepted + [order])
}

pub fn Shop.can_fill(self, order: Order) -> Bool {
  claim result == every flower: Flower { order.bouquet.takes(flower) <= @held(flower) }

  Flower.all.all(flower => order.bouquet.takes(flower) <= @held(flower))
}

// Makes up the order at this position and takes its pay. Returns false if any stem is lacking.
pub fn Shop.fill(edit self, position: Size) -> Bool {
  require position < @orders.size

  spec wanted = (old @orders)[position]
  claim result == every flower: Flower { wanted.bouquet.takes(flower) <= (old self).held(flower) }
  claim if not result { identical(self, old self) }
  claim if result {
    @takings == old @takings + wanted.pay
      and @spent == old @spent
      and @orders == (old @orders)[..position] + (old @orders)[position + 1..]
      and every flower: Flower {
        @held(flower) == (old self).held(flower) - wanted.bouquet.takes(flower)
          and @bucket(flower).stems == stems_left(old self, [wanted], flower)
      }
  }

  if not @can_fill(@orders[position]) { return false }
  order = @orders.remove(position)
  for flower in Flower.all { @buckets[Int(flower)].sell(order.bouquet.takes(flower)) }
  @till += order.pay
  @takings += order.pay
  @filled += 1
  @deliveries = proof_only(@deliveries + [order])
  true
}

// The stems that a shop would have left, once the oldest had gone into these orders.
pub spec fn stems_left(shop: Shop, delivered: [Order], flower: Flower) -> [Days] {
  stems = shop.bucket(flower).stems
  stems[min(delivered.sum(order => order.bouquet.takes(flower)), stems.size)..]
}

// How many stems went into the delivered orders that this one doesn't outrank.
spec fn used_ahead_of(delivered: [Order], order: Order, flower: Flower) -> Int {
  delivered.sum(done => if outranks(order, done) { 0 } else { done.bouquet.takes(flower) })
}

// Whether an order lacks a stem, even if the delivered orders that it outranks had taken none.
spec fn is_short(shop: Shop, delivered: [Order], order: Order) -> Bool {
  Flower.all.any(
    flower => order.bouquet.takes(flower)
      > shop.held(flower) - used_ahead_of(delivered, order, flower)
  )
}

// Fills what orders it can, from the top of the book, and returns them.
fn Shop.fill_all(edit self) -> List<Order> {
  claim is_permutation(old @orders, result + @orders) and @filled == old @filled + result.size
  claim @takings == old @takings + result.sum(order => order.pay) and @spent == old @spent
  claim every flower: Flower {
    @bucket(flower).stems == stems_left(old self, result, flower)
  }

  claim @orders.all(order => is_short(old self, result, order))
  claim @till >= old @till

  var filled = List<Order>(), position: Size = 0
  while position < @orders.size {
    invariant is_permutation(old @orders, filled + @orders)
    invariant @filled == old @filled + filled.size and @till >= old @till
    invariant every flower: Flower {
      @held(flower) == (old self).held(flower) - filled.sum(done => done.bouquet.takes(flower))
        and @bucket(flower).stems == stems_left(old self, filled, flower)
    }

    invariant every done in filled, later in position..@orders.size {
      not outranks(@orders[later], done)
    }

    invariant every skipped in 0..position { is_short(old self, filled, @orders[skipped]) }

    order = @orders[position]
    prove every flower: Flower {
      used_ahead_of(filled, order, flower) == filled.sum(done => done.bouquet.takes(flower))
    }

    if @fill(position) { filled.push(order) } else { position += 1 }
  }

  filled
}

// The orders that would go out if the shop closed now. An order that could be filled by itself
// isn't among them if an earlier one would take its stems.
pub fn Shop.ready(self) -> List<Order> {
  var trial = copy self
  trial.fill_all()
}

// What happened between one auction and the next.
pub data Evening { filled: List<Order>, missed: List<Order>, wilted: List<(Flower, Size)> }

// Fills the orders that are ready. Then the orders that were due lapse, and stems age.
pub fn Shop.close(edit self, today: Day) -> Evening {
  // A shop closes once for each day, in turn.
  proved require today == @nights
  claim @nights == today + 1

  // Closing the shop costs nothing, and no order outlives its last day.
  claim @spent == old @spent and @till >= old @till and @orders.all(order => order.due > today)

  // Each order is filled, missed or kept, and none is missed before its last day.
  claim is_permutation(old @orders, result.filled + result.missed + @orders)
  claim result.missed.all(order => order.due <= today)
  claim @takings == old @takings + result.filled.sum(order => order.pay)
  claim @filled == old @filled + result.filled.size and @missed == old @missed + result.missed.size

  // The oldest stems go into the orders, and the rest are one night older.
  claim every flower: Flower {
    @bucket(flower).stems == a_night_older(stems_left(old self, result.filled, flower))
  }

  // What goes out is what the player was told is ready.
  claim result.filled == (old self).ready()

  // An order goes unfilled only if it's short of stems, and never for the sake of one that's due
  // later, or of a cheaper one that's due the same day.
  claim (result.missed + @orders).all(order => is_short(old self, result.filled, order))

  filled = @fill_all()
  missed = @orders.filter(order => order.due <= today)
  @orders.retain(order => order.due > today)
  @missed += missed.size
  @lapsed = proof_only(@lapsed + missed)
  @nights = proof_only(@nights + 1)

  wilted = Flower.all.map(flower => (flower, @bucket(flower).wilting_tonight()))
  for edit bucket in @buckets { bucket.pass_night() }
  Evening { filled, missed, wilted: wilted.filter(((_, count)) => count > 0) }
}
