// The auction from morning to morning. This module has no timers and no screen, so its caller says
// when the clock ticks and when to move on.
import ./accounts { Accounts, is_balanced, is_total, totals }
import ./lot { Limit, Lot }
import ./market { Buyer, Cart, Cents, Rival, Sale, buyers, lowest_price, opening_price }
import ./order { Day, Order }
import ./rival
import ./shop { Evening, Shop }
import ./supply

pub const weekdays: List<Text> = ["Monday", "Tuesday", "Wednesday", "Thursday", "Friday"]
pub const weeks_per_season = 4
pub const last_day = weeks_per_season * weekdays.size - 1
const rents: [Cents; weeks_per_season] = [40_00, 60_00, 80_00, 100_00]

pub type Phase =
  // The player looks over the day's carts and orders.
  | morning
  // The limits are set, but the clock hasn't started.
  | rolling_in(Lot)
  | bidding(Lot)
  // The cart has been sold and paid for, or has left unsold.
  | settled(Lot)
  | evening(Evening)
  | week_over
  | season_over

pub type Game {
  pub readonly seed: Int,
  pub readonly today: Day = 0,
  pub readonly phase: Phase = :morning,
  pub readonly player: Shop,
  // The player's orders as the day began, with any that have since been delivered.
  pub readonly morning_book: List<Order> = [],
  pub readonly rivals: [Shop; 3],
  // Every sale so far, which all four florists have seen.
  pub readonly sales: List<Sale> = [],
  pub readonly carts: List<Cart> = [],
  // How each of this morning's carts has ended so far. It's none for one that went unsold.
  pub readonly results: List<Sale?> = [],
  pub readonly weeks_won: Int = 0,
  // Each seat's totals when this week began, and how many sales there had been.
  on_monday: [Accounts; 4] = [Accounts {}; 4],
  sales_before_monday: Size = 0,
}
  // Until a cart is sold, its limits are the ones that follow from the rivals' own shops and the
  // earlier sales.
  claim match @phase {
    :rolling_in(current) | :bidding(current) =>
      current.state is :falling and current.limits == sealed_limits(@rivals, current.cart, @sales)
    :morning | :settled(_) | :evening(_) | :week_over | :season_over => true
  }
  // No limit moves once the cart has rolled in.
  claim every pub method {
    if (old @phase) is :rolling_in(was) | :bidding(was) {
      @phase is :rolling_in(now) | :bidding(now) | :settled(now)
        and now.limits == was.limits
        and now.cart == was.cart
    }
  }
  // A cart adds one sale at most to the public record, with the buyer and the price on its clock.
  claim every pub method {
    if (old @phase) is not :settled(_) and @phase is :settled(now) and now.state is :sold(buyer) {
      @sales == old @sales + [Sale { cart: now.cart, buyer, price: now.price }]
    } else {
      @sales == old @sales
    }
  }
  // The carts come up in the catalog's order, each at the opening price, and none is left over.
  claim match @phase {
    :morning => @results.is_empty()
    :rolling_in(current) =>
      @carts.get(@results.size) == current.cart and current.price == opening_price
    :bidding(current) => @carts.get(@results.size) == current.cart
    :settled(ended) => @carts.get(@results.size - 1) == ended.cart
    :evening(_) | :week_over | :season_over => @results.size == @carts.size
  }
  // The catalog stands all day, and a cart is crossed off as it ends, so it can't come up again.
  claim every pub method {
    if @today == old @today {
      @carts == old @carts
        and if (old @phase) is not :settled(_) and @phase is :settled(ended) {
          @results == old @results + [ended.sale()]
        } else {
          @results == old @results
        }
    }
  }
  // The morning's book stands all day, and has every order that's open.
  claim every pub method {
    @morning_book == if @today == old @today { old @morning_book } else { @player.orders }
  }
  claim @player.orders.all(order => @morning_book.has(order))
  // A rival that loses a cart at its own limit has lost to one that wins their ties.
  claim match @phase {
    :rolling_in(current) | :bidding(current) => is_in_tie_order(current.limits)
    :settled(ended) => ended.limits.all(
      limit => limit.price < ended.price
        or ended.state is :sold(:rival(winner))
          and (winner == limit.rival or wins_tie(winner, limit.rival))
    )
    :morning | :evening(_) | :week_over | :season_over => true
  }
  // Each florist has been charged once for each cart that it won, and for nothing else.
  claim @player.spent == bill(@sales, :you)
  claim every who: Rival { @rivals[Int(who)].spent == bill(@sales, :rival(who)) }
  // No till is ever overdrawn.
  claim @player.till >= 0 and every who: Rival { @rivals[Int(who)].till >= 0 }
  // Each florist has received just the carts that it won.
  claim @player.purchases == @sales.filter(sale => sale.buyer is :you)
  claim every who: Rival {
    @rivals[Int(who)].purchases == @sales.filter(sale => sale.buyer == :rival(who))
  }
  // Every shop has closed once for each auction that's over. So stems age once a night, even from
  // Friday to Monday, and no order lapses early.
  claim @player.nights
    == @today + if @phase is :evening(_) | :week_over | :season_over { 1 } else { 0 }
  claim every who: Rival { @rivals[Int(who)].nights == @player.nights }
  // No day is skipped.
  claim every pub method {
    @today
      == old @today
        + if (old @phase) is :evening(_) | :week_over and @phase is :morning { 1 } else { 0 }
  }
  // A week ends on Friday, with a report. Its figures start again when Monday comes, and only then.
  claim if @phase is :week_over | :season_over { @today % 5 == 4 }
  claim every pub method {
    if @today != old @today and @today % 5 == 0 {
      (old @phase) is :week_over
        and @sales_before_monday == @sales.size
        and buyers.all(buyer => is_total(@on_monday[buyer.seat()], @shop(buyer)))
    } else {
      @sales_before_monday == old @sales_before_monday and @on_monday == old @on_monday
    }
  }
  claim @sales_before_monday <= @sales.size and every seat, start in @on_monday {
    start.spent == bill(@sales[..@sales_before_monday], buyers[seat])
      and is_balanced(start)
      and start.carried_in == 0
  }
  // Each florist has paid the rent once for each week that has ended, until it went out.
  claim is_paid_up(@player, weeks_ended(@today, @phase))
  claim every who: Rival { is_paid_up(@rivals[Int(who)], weeks_ended(@today, @phase)) }
  // The season ends after the fourth report, or the one in which the player goes out.
  claim @today < 20 and (@player.out_in is none or @phase is :week_over | :season_over)
  claim every pub method {
    (@phase is :season_over)
      == ((old @phase) is :season_over
        or (old @phase) is :week_over
          and @phase is not :week_over
          and (old @today == 19 or (old @player).out_in is not none))
  }
  // A win is counted once, as the week ends.
  claim every pub method {
    is_ending = (old @phase) is not :week_over and @phase is :week_over
    @weeks_won == old @weeks_won + if is_ending and @is_ahead() { 1 } else { 0 }
  }

spec fn bill(sales: [Sale], buyer: Buyer) -> Int {
  sales.sum(sale => if sale.buyer == buyer { sale.cart.cost(sale.price) } else { 0 })
}

spec fn weeks_ended(today: Day, phase: Phase) -> Int {
  today / 5 + if phase is :week_over | :season_over { 1 } else { 0 }
}

// This has its own numbers, so that it checks `rents`.
spec fn rent_for(week: Int) -> Int { 20_00 + 20_00 * week }

spec fn is_paid_up(shop: Shop, weeks: Int) -> Bool {
  paid = if shop.out_in is some(week) { week - 1 } else { weeks }
  0 <= paid <= 4
    and (shop.out_in is none or paid < weeks)
    and shop.rent == [0, 40_00, 100_00, 180_00, 280_00][paid]
}

// A florist that's in business pays in full if its till holds enough, or else nothing, and is out.
spec fn has_faced_rent(before: Shop, after: Shop, week: Int) -> Bool {
  if before.out_in is none and before.till >= rent_for(week) {
    after.till == before.till - rent_for(week) and after.out_in is none
  } else {
    after.till == before.till and after.out_in == (before.out_in else week)
  }
}

// Equal limits go to Vera, then Piet, then Noor.
spec fn wins_tie(winner: Rival, loser: Rival) -> Bool {
  (winner, loser) is (:vera, :piet) | (:vera, :noor) | (:piet, :noor)
}

spec fn is_in_tie_order(limits: [Limit]) -> Bool {
  every later in 0..limits.size, earlier in 0..later {
    wins_tie(limits[earlier].rival, limits[later].rival)
  }
}

fn sealed_limits(shops: [Shop; 3], cart: Cart, sales: [Sale]) -> List<Limit> {
  // Each rival is shown its own shop, and no other.
  claim result.all(
    limit => rival.limit_for(limit.rival, shops[Int(limit.rival)], cart, sales) == limit
  )

  // No limit is left out, and one that would win a tie comes first.
  claim every who: Rival {
    if rival.limit_for(who, shops[Int(who)], cart, sales) is some(limit) { result.has(limit) }
  }

  claim is_in_tie_order(result)

  Rival.all.filter_map(who => rival.limit_for(who, shops[Int(who)], cart, sales))
}

pub fn Game.new(seed: Int) -> Game {
  claim result.today == 0 and result.weeks_won == 0 and result.sales.is_empty()
  claim result.on_monday.all(start => start == Accounts {})
  claim result.morning_book == result.player.orders

  var game = Game { seed, player: Shop.new(), rivals: [Shop.new(), Shop.new(), Shop.new()] }
  game.open_morning(0)
  game
}

pub fn Game.week(self) -> Int { @today / weekdays.size + 1 }
pub fn Game.weekday(self) -> Str { weekdays[@today % weekdays.size] }

// Whether the season ends after this week's report.
pub fn Game.is_last_week(self) -> Bool {
  @week() == weeks_per_season or not @player.is_in_business()
}

// The fourth Friday. A player who's about to go out doesn't know it until the rent is due.
pub fn Game.is_last_day(self) -> Bool { @today == last_day }

fn Game.is_auction_over(self) -> Bool { @phase is :evening(_) | :week_over | :season_over }

// What every florist has to pay this Friday.
pub fn Game.rent(self) -> Cents { rents[@week() - 1] }

// Whether a florist was already out of business when this week began.
pub fn Game.was_out(self, buyer: Buyer) -> Bool {
  @shop(buyer).out_in is some(week) and week < @week()
}

// The cart that's in the hall.
pub fn Game.lot(self) -> read Lot? {
  match @phase {
    :rolling_in(current) | :bidding(current) | :settled(current) => current
    :morning | :evening(_) | :week_over | :season_over => none
  }
}

// The cart that's rolling in, or whose price is falling. Claims name those phases themselves, so
// that they check this.
pub fn Game.lot_for_sale(self) -> read Lot? {
  if @phase is :rolling_in(current) | :bidding(current) { current } else { none }
}

// The player's orders by their numbers. A delivered one keeps its row until the auction is over.
pub fn Game.numbered_orders(self) -> [Order] {
  if @is_auction_over() { @player.orders } else { @morning_book }
}

pub fn Game.shop(self, buyer: Buyer) -> read Shop {
  match buyer {
    :you => @player
    :rival(who) => @rivals[Int(who)]
  }
}

pub fn Game.this_week(self, buyer: Buyer) -> Accounts {
  claim result.takings == @shop(buyer).takings - @on_monday[buyer.seat()].takings
  claim result.spent == bill(@sales_this_week(), buyer) and is_balanced(result)

  spec shop = @shop(buyer)
  spec start = @on_monday[buyer.seat()]
  claim result.filled == shop.filled - start.filled and result.missed == shop.missed - start.missed
  claim result.rent == shop.rent - start.rent and result.carried_in == start.held
  claim result.sold == shop.buckets.sum(bucket => bucket.sold) - start.sold
  claim result.wilted == shop.buckets.sum(bucket => bucket.wilted) - start.wilted
  claim result.held == shop.buckets.sum(bucket => bucket.stems.size)

  prove buyers[buyer.seat()] == buyer
  prove start.spent == bill(@sales[..@sales_before_monday], buyer)
  prove shop.spent == bill(@sales, buyer)
  prove bill(@sales, buyer) == start.spent + bill(@sales[@sales_before_monday..], buyer)
  totals(@shop(buyer)).since(@on_monday[buyer.seat()])
}

pub fn Game.sales_this_week(self) -> [Sale] { @sales[@sales_before_monday..] }

// What a florist's orders have paid since Monday, less what its carts have cost.
spec fn Game.earned(self, buyer: Buyer) -> Int {
  @shop(buyer).takings
    - @on_monday[buyer.seat()].takings
    - bill(@sales[@sales_before_monday..], buyer)
}

// A tie isn't a win. A rival that went out in an earlier week doesn't count.
spec fn Game.is_ahead(self) -> Bool {
  not Rival.all.any(
    who => (@rivals[Int(who)].out_in else 4) > @today / 5 and @earned(:rival(who)) >= @earned(:you)
  )
}

pub fn Game.has_won_week(self) -> Bool {
  claim result == @is_ahead()

  Rival.all.all(
    who => @was_out(:rival(who)) or @this_week(:rival(who)).profit() < @this_week(:you).profit()
  )
}

fn Game.open_morning(edit self, today: Day) {
  proved require today == @player.nights and today < 20 and @player.out_in is none
  proved require today / 5 == weeks_ended(@today, @phase)

  // A rival's new orders follow from its own deal and its own book, and not from the player's.
  // One that's out gets none.
  claim every who: Rival {
    kept = (old @rivals)[Int(who)].orders
    if (old @rivals)[Int(who)].out_in is none {
      is_permutation(
        @rivals[Int(who)].orders,
        kept + supply.orders(@seed, today, :rival(who), kept),
      )
    } else {
      @rivals[Int(who)].orders == kept
    }
  }

  @today = today
  @phase = :morning
  @carts = supply.carts(@seed, @today)
  @results = []
  top_up(edit @player, @seed, today, :you)
  @morning_book = @player.orders
  for who in Rival.all { top_up(edit @rivals[Int(who)], @seed, today, :rival(who)) }
}

fn top_up(edit shop: Shop, seed: Int, today: Day, buyer: Buyer) {
  claim if (old shop).out_in is none {
    is_permutation(
      shop.orders,
      old shop.orders + supply.orders(seed, today, buyer, old shop.orders),
    )
  } else {
    shop.orders == old shop.orders
  }

  if not shop.is_in_business() { return }
  dealt = supply.orders(seed, today, buyer, shop.orders)
  for at, order in dealt {
    invariant is_permutation(shop.orders, old shop.orders + dealt[..at])

    shop.accept(order)
  }
}

// Moves on from any phase but the last, and the bidding, which only a sale or the lowest price
// ends.
pub fn Game.advance(edit self) {
  claim @sales == old @sales
  claim if (old @phase) is :rolling_in(shown) | :bidding(shown) { @phase == :bidding(shown) }
  claim if (old @phase) is :week_over { @phase is :morning | :season_over }
  claim if (old @phase) is :evening(_) { @phase is :morning | :week_over }
  claim if (old @phase) is :evening(_) and @phase is :week_over {
    has_faced_rent(old @player, @player, @week()) and every who: Rival {
      has_faced_rent((old @rivals)[Int(who)], @rivals[Int(who)], @week())
    }
  }

  match @phase {
    :morning | :settled(_) => if @carts.get(@results.size) is some(cart) {
      @phase = :rolling_in(Lot.new(cart, sealed_limits(@rivals, cart, @sales)))
    } else {
      @phase = :evening(@player.close(@today))
      for edit shop in @rivals { _ = shop.close(@today) }
    }
    :rolling_in(current) => @phase = :bidding(current)
    :bidding(_) | :season_over => {}
    :evening(_) if (@today + 1) % weekdays.size == 0 => {
      (week, rent) = (@week(), @rent())
      @player.pay_rent(week, rent)
      for who in Rival.all { @rivals[Int(who)].pay_rent(week, rent) }
      @phase = :week_over
      if @has_won_week() { @weeks_won += 1 }
    }
    :evening(_) => @open_morning(@today + 1)
    :week_over if @is_last_week() => @phase = :season_over
    :week_over => {
      var opening = [Accounts {}; 4]
      for seat, buyer in buyers { opening[seat] = totals(@shop(buyer)) }
      prove buyers.all(buyer => is_total(opening[buyer.seat()], @shop(buyer)))
      @on_monday = opening
      @sales_before_monday = @sales.size
      @open_morning(@today + 1)
    }
  }
}

pub fn Game.tick(edit self) {
  claim @player.spent == old @player.spent

  // The price falls by just one step, so the player gets a chance at each.
  claim if (old @phase) is :bidding(shown) {
    @phase is :bidding(now) | :settled(now)
      and if shown.price == lowest_price {
        now.state is :unsold
      } else {
        now.price == shown.price - 1 and now.state is not :unsold
      }
  } else {
    identical(self, old self)
  }

  if @phase is :bidding(shown) {
    var current = shown
    current.tick()
    if current.state is :falling { @phase = :bidding(current) } else { @settle(current) }
  }
}

pub fn Game.buy(edit self) {
  // While the price is falling, the player gets the cart at the price on the clock, if the till
  // holds that much. Otherwise the press leaves no trace.
  claim if (old @phase) is :bidding(shown) and shown.cart.cost(shown.price) <= old @player.till {
    @sales == old @sales + [Sale { cart: shown.cart, buyer: :you, price: shown.price }]
      and @player.held(shown.cart.flower)
        == (old @player).held(shown.cart.flower) + shown.cart.stems
  } else {
    identical(self, old self)
  }

  if @phase is :bidding(shown) and @player.can_pay(shown.cart, shown.price) {
    var current = shown
    current.buy()
    @settle(current)
  }
}

pub fn Game.let_go(edit self) {
  claim @player.spent == old @player.spent
  claim if (old @phase) is :rolling_in(_) | :bidding(_) {
    @phase is :settled(_)
  } else {
    identical(self, old self)
  }

  if @lot_for_sale() is some(shown) {
    var current = copy shown
    current.let_go()
    @settle(current)
  }
}

fn Game.settle(edit self, take finished: Lot) {
  proved require @phase is :rolling_in(_) | :bidding(_), is_in_tie_order(finished.limits)
  proved require @carts.get(@results.size) == finished.cart
  proved require if finished.state is :sold(buyer) {
    @shop(buyer).can_pay(finished.cart, finished.price)
  }

  outcome = finished.sale()
  @phase = :settled(finished)
  @results.push(outcome)
  sale = outcome else return
  @sales.push(sale)
  match sale.buyer {
    :you => @player.receive(sale)
    :rival(who) => @rivals[Int(who)].receive(sale)
  }
}

// Fills the order at this position among the player's open ones, without waiting for the shop to
// close. Returns false if there's no such order, or a stem is lacking.
pub fn Game.fill(edit self, position: Size) -> Bool {
  // A delivery is private, so it leaves nothing that a rival could go by.
  claim identical(self, Game { ..old self, player: @player })

  spec before = old @player
  claim result == (before.orders.get(position) is some(order) and before.can_fill(order))
  claim if result {
    @player.orders == before.orders[..position] + before.orders[position + 1..]
      and @player.takings == before.takings + before.orders[position].pay
  } else {
    identical(@player, before)
  }

  position < @player.orders.size and @player.fill(position)
}
