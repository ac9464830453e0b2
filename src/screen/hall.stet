// The auction hall, from the morning's catalog to the evening's deliveries.
import extra/tui { Frame, Style }
import ../app { App, Notice }
import ../game { Game }
import ../lot { Lot }
import ../market { Flower, Rival, money, opening_price }
import ../shop { Evening }
import ./dial
import ./hall_layout as layout
import ./order_book
import ./paint {
  bad, date, faint, good, ink, name, plain, put_right, put_title, signed, stems, strong,
}
import ./stage

// A cart stops rolling in, and starts rolling out, this many beats into its phase.
const beats_to_park = 10
const beats_to_leave = 26

pub fn draw(edit frame: Frame, app: App) {
  game = app.game
  profit = signed(game.this_week(:you).profit())
  put_title(edit frame, date(game), "This week {profit}")
  if game.is_last_day() { draw_last_day(edit frame, game) }
  draw_catalog(edit frame, game)
  draw_absent(edit frame, game)
  order_book.draw(edit frame, game)
  draw_money(edit frame, game)
  frame.put(0, layout.divider_row, "─".repeat(paint.page_columns), faint)
  if app.notice is some(notice) {
    frame.put(layout.notice_left, layout.divider_row, " {wording(notice)} ", strong)
  }

  draw_price(edit frame, app)
  match game.phase {
    :morning => draw_morning(edit frame, game)
    :rolling_in(current) => {
      draw_lot(edit frame, game, current, max(beats_to_park - app.beats, 0) * 2)
      put_message(edit frame, "Your rivals have set their limits. Get ready…", faint)
    }
    :bidding(current) => draw_lot(edit frame, game, current, 0)
    :settled(current) => draw_lot(edit frame, game, current, min(beats_to_leave - app.beats, 0) * 2)
    :evening(evening) => draw_evening(edit frame, evening)
    :week_over | :season_over => {}
  }

  if app.mode is :paused {
    put_message(edit frame, "Paused.".pad_end(paint.page_columns), strong)
  }

  if app.has_bid {
    frame.put(layout.catalog_left, layout.message_row, "Bid left at {app.price}%", good)
  }
}

fn put_message(edit frame: Frame, text: Str, style: Style) {
  frame.put(layout.text_left, layout.message_row, text, style)
}

fn wording(notice: Notice) -> Text {
  match notice {
    :delivered(order) => "Delivered {order.bouquet.title}, for {money(order.pay)}"
    :short(order) => "{order.bouquet.title} is still short of stems"
  }
}

fn draw_price(edit frame: Frame, app: App) {
  frame.put(layout.price_left, layout.divider_row, " Your price {app.price}%", strong)
  if app.game.lot_for_sale() is some(current) {
    frame.append(": {money(current.cart.cost(app.price))} the cart", plain)
  }

  frame.append(" ", plain)
}

fn draw_money(edit frame: Frame, game: Game) {
  frame.put(layout.catalog_left, layout.till_row, "Your till", strong)
  put_right(edit frame, layout.catalog_end, layout.till_row, money(game.player.till), strong)
  frame.put(layout.catalog_left, layout.rent_row, "Friday's rent", plain)
  put_right(edit frame, layout.catalog_end, layout.rent_row, money(game.rent()), plain)
}

fn draw_last_day(edit frame: Frame, game: Game) {
  words = if game.phase is :morning {
    "Last day: leftover stems and orders are worth nothing."
  } else {
    "Last day"
  }

  put_right(edit frame, layout.catalog_end, layout.last_day_row, words, bad)
}

fn draw_absent(edit frame: Frame, game: Game) {
  absent = Rival.all.filter(who => game.was_out(:rival(who))).map(who => name(:rival(who)))
  words = match absent {
    [] => return
    [one] => "{one} is out of business"
    [one, other] => "{one} and {other} are out"
    else => "All your rivals are out"
  }

  frame.put(layout.catalog_left, layout.absent_row, words, plain)
}

fn draw_morning(edit frame: Frame, game: Game) {
  dial.draw_idle(edit frame, game.weekday())
  frame.put(layout.usual_prices_left, layout.usual_prices_row, "A stem's usual price", strong)
  for at, flower in Flower.all {
    row = layout.first_flower_row + at
    frame.put(layout.flower_left, row, "{paint.bloom(flower)} {flower.name}", ink(flower))
    frame.put(layout.usual_price_left, row, money(flower.dollars * 100), plain)
  }

  put_message(edit frame, "Look over today's carts and your orders, and then press Enter.", plain)
}

fn draw_lot(edit frame: Frame, game: Game, current: Lot, shift: Int) {
  dial.draw(edit frame, current)
  stage.draw(edit frame, current, game, shift)
  draw_outcome(edit frame, current)
}

// Today's carts, with who bought each and at what price.
fn draw_catalog(edit frame: Frame, game: Game) {
  frame.put(layout.catalog_left, layout.catalog_row, "Carts", strong)
  frame.put(layout.days_heading_left, layout.catalog_row, "days sold to", faint)
  for at, cart in game.carts {
    row = layout.first_cart_row + at
    is_over = at < game.results.size
    label = "{"{cart.stems}".pad_start(2)} {cart.flower.plural}"
    frame.put(layout.catalog_left, row, label, if is_over { faint } else { ink(cart.flower) })
    frame.put(layout.days_left, row, "{cart.days}", if is_over { faint } else { plain })
    if not is_over {
      if at == game.results.size and game.lot_for_sale() is not none {
        frame.put(layout.pointer_left, row, "▸", strong)
      }
    } else if game.results[at] is some(sale) {
      style = if sale.buyer is :you { good } else { plain }
      frame.put(layout.buyer_left, row, name(sale.buyer), style)
      put_right(edit frame, layout.catalog_end, row, "{sale.price}%", style)
    } else {
      frame.put(layout.buyer_left, row, "nobody", faint)
    }
  }
}

fn draw_outcome(edit frame: Frame, current: Lot) {
  goods = stems(current.cart.stems, current.cart.flower)
  cost = money(current.cart.cost(current.price))
  match current.state {
    :falling => if current.price < opening_price { put_message(edit frame, "Going, going…", plain) }
    :unsold => put_message(edit frame, "No takers. {goods} go to the compost heap.", plain)
    :sold(:you) => put_message(edit frame, "Yours! {goods} for {cost}.", good)
    :sold(:rival(who)) => {
      put_message(edit frame, "{name(:rival(who))} buys at {current.price}%.", bad)
      if current.limits.any(limit => limit.rival == who and limit.is_aimed) {
        frame.append(" “{taunt(who)}”", plain)
      }
    }
  }
}

// What a rival says when it has won by guessing where the player would jump in.
table taunt(rival: Rival) -> Str {
  :vera => "Were you about to, darling? I thought so."
  :piet => "I've been watching that thumb of yours."
  :noor => "It's all in my notebook, you know."
}

fn draw_evening(edit frame: Frame, evening: Evening) {
  heading = "The auction is over, and you open the shop."
  frame.put(layout.evening_left, layout.evening_row, heading, strong)
  var lines =
    evening.filled.map(order => ("Delivered  {order.bouquet.title}, for {money(order.pay)}", good))
  for order in evening.missed { lines.push(("Too late   {order.bouquet.title}", bad)) }
  for (flower, count) in evening.wilted { lines.push(("Wilted     {stems(count, flower)}", plain)) }
  if lines.is_empty() {
    lines.push(("A quiet afternoon. Nothing is lost, either.", plain))
  }

  for at, (text, style) in lines {
    frame.put(layout.evening_left, layout.first_news_row + at, text, style)
  }
}
