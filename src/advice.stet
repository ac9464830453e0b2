// What the advice beside the clock says about the cart that's for sale. There's no time to read the
// order book while the price falls, so this sums it up. screen/stage.stet draws it.
import ./game { Game }
import ./market { Cart, Cents, Flower, Sale, money }
import ./order { Order }
import ./shop { Shop }

pub type Tone = good_news | neutral | aside | warning
pub data Line { text: Text, tone: Tone }

// What the player needs from the cart, and then any orders that it would finish and displace.
pub fn advise(game: Game) -> List<Line> {
  current = game.lot_for_sale() else return []
  trade = Trade(game.player, Sale { cart: current.cart, buyer: :you, price: current.price })

  // Nothing about a poor trade may look like good news.
  (gain_tone, loss_tone) = if trade.is_poor() {
    (Tone.neutral, Tone.warning)
  } else {
    (Tone.good_news, Tone.neutral)
  }

  var lines: List<Line> = [need(game, current.cart, trade, gain_tone)]
  gain = money(total_pay(trade.finished))
  match trade.finished.size {
    0 => {}
    1 => lines.push(Line { text: "to finish a {gain} order", tone: gain_tone })
    count => lines.push(Line { text: "to finish {count} for {gain}", tone: gain_tone })
  }

  if not trade.displaced.is_empty() {
    lines.push(Line { text: "in place of {money(total_pay(trade.displaced))}", tone: loss_tone })
  }

  lines
}

fn need(game: Game, cart: Cart, trade: Trade, gain_tone: Tone) -> Line {
  now = min(game.player.short_of(cart.flower), cart.stems)

  // The stems that are held may wilt tonight, unused, and leave the player short after all.
  if cart.days > 1 and trade.finished.is_empty() and not game.is_last_day() {
    later = min(short_by_evening(game, cart.flower), cart.stems)
    if later > now {
      return Line { text: "You'll need {later} tomorrow", tone: :neutral }
    }
  }

  if now == 0 {
    Line { text: "You need none", tone: :aside }
  } else if now == cart.stems {
    Line { text: "You need all {now}", tone: gain_tone }
  } else {
    Line { text: "You need {now} of them", tone: :neutral }
  }
}

// How many stems the player would still have to buy this evening, were the auction to end now.
fn short_by_evening(game: Game, flower: Flower) -> Int {
  require game.lot_for_sale() is not none

  var shop = copy game.player
  _ = shop.close(game.today)
  shop.short_of(flower)
}

// What one more cart would do to a shop's evening, were the auction to end with it: the orders that
// it would make ready, and the ready ones that would then lose their stems.
data Trade { finished: List<Order>, displaced: List<Order> }

fn Trade.new(shop: Shop, sale: Sale) -> Trade {
  // These are the orders that become ready, and those that stop, and no others.
  claim is_permutation(shop.ready() + result.finished, shop.after(sale).ready() + result.displaced)

  claim result.finished.all(order => not result.displaced.has(order))
  claim result.finished.sum(order => order.pay) - result.displaced.sum(order => order.pay)
    == shop.after(sale).ready().sum(order => order.pay) - shop.ready().sum(order => order.pay)

  ready = shop.after(sale).ready()
  var finished = List<Order>(), displaced = shop.ready()
  for done, order in ready {
    invariant is_permutation(shop.ready() + finished, ready[..done] + displaced)

    if displaced.find(order) is some(at) { _ = displaced.remove(at) } else { finished.push(order) }
  }

  Trade { finished, displaced }
}

fn total_pay(orders: [Order]) -> Cents { orders.sum(order => order.pay) }

// Whether the cart would cost a ready order, and bring in no more than that pays.
fn Trade.is_poor(self) -> Bool {
  not @displaced.is_empty() and total_pay(@finished) <= total_pay(@displaced)
}

// Nothing calls this. It plays the evening with and without the cart on the clock, so that its
// claim is about the real purchase and the real closing.
pub fn matches_takings(game: Game) -> Bool {
  claim result

  :bidding(current) = game.phase else return true
  sale = Sale { cart: current.cart, buyer: :you, price: current.price }
  trade = Trade(game.player, sale)
  var bought = copy game
  bought.buy()

  // A cart that the till can't pay for is judged as if it could.
  var with_cart = if game.player.can_pay(sale.cart, sale.price) {
    copy bought.player
  } else {
    game.player.after(sale)
  }

  var without = copy game.player
  prove identical(with_cart, game.player.after(sale))
  _ = with_cart.close(game.today)
  _ = without.close(game.today)
  prove with_cart.takings
    == game.player.takings + game.player.after(sale).ready().sum(order => order.pay)
  prove without.takings == game.player.takings + game.player.ready().sum(order => order.pay)
  total_pay(trade.finished) - total_pay(trade.displaced) == with_cart.takings - without.takings
}
