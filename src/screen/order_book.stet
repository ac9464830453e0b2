// The player's orders and stems, as a table with a column for each flower.
import extra/tui { Frame, Style }
import ../game { Game, last_day }
import ../market { Flower, money }
import ../order { Order }
import ./hall_layout as layout
import ./paint { bad, faint, good, ink, plain, put_right, strong }

pub fn draw(edit frame: Frame, game: Game) {
  shop = game.player
  frame.put(layout.text_left, layout.book_row, "Your orders", strong)
  put_right(edit frame, layout.pay_end, layout.book_row, "pays", faint)
  frame.put(layout.due_left, layout.book_row, "due", faint)
  for at, order in game.numbered_orders() { draw_order(edit frame, game, at + 1, order) }

  frame.put(layout.text_left, layout.buckets_row, "In your buckets", plain)

  // By the evening's screen, today's stems have already wilted.
  night = if game.phase is :evening(_) { "tomorrow" } else { "tonight" }
  is_night_left = game.phase is not :evening(_) or not game.is_last_day()
  if is_night_left {
    frame.put(layout.text_left, layout.wilting_row, "  wilting {night}", faint)
  }

  frame.put(layout.text_left, layout.to_buy_row, "Still to buy", strong)
  for flower in Flower.all {
    is_up = game.lot()?.cart.flower == flower
    put_right(edit frame, column_end(flower), layout.book_row, flower.plural, Style {
      ..ink(flower),
      reverse: is_up,
    })

    put_count(edit frame, flower, layout.buckets_row, shop.held(flower), plain)
    if is_night_left {
      put_count(edit frame, flower, layout.wilting_row, shop.bucket(flower).wilting_tonight(), bad)
    }

    put_count(edit frame, flower, layout.to_buy_row, shop.short_of(flower), ink(flower))
  }
}

fn draw_order(edit frame: Frame, game: Game, number: Int, order: Order) {
  row = layout.first_order_row + number - 1
  label = "{number} {order.bouquet.title}"
  if not game.player.orders.has(order) {
    // Its recipe is left out, so that the columns still add up to what's to buy.
    frame.put(layout.text_left, row, label, faint)
    put_right(edit frame, layout.pay_end, row, money(order.pay), faint)
    return frame.put(layout.due_left, row, "delivered", faint)
  }

  is_ready = game.player.ready().has(order)
  frame.put(layout.text_left, row, label, if is_ready { good } else { plain })
  for flower in Flower.all {
    count = order.bouquet.takes(flower)
    put_count(
      edit frame,
      flower,
      row,
      count,
      if count <= game.player.held(flower) { good } else { plain },
    )
  }

  put_right(edit frame, layout.pay_end, row, money(order.pay), plain)
  match order.due - game.today {
    _ if order.due > last_day => frame.put(layout.due_left, row, "by Friday", plain)
    0 => frame.put(layout.due_left, row, "today", if is_ready { plain } else { bad })
    1 => frame.put(layout.due_left, row, "tomorrow", plain)
    days => frame.put(layout.due_left, row, "in {days} days", plain)
  }

  if is_ready { frame.put(layout.ready_left, row, "ready!", good) }
}

fn column_end(flower: Flower) -> Int {
  layout.first_flower_end + layout.columns_per_flower * Int(flower)
}

fn put_count(edit frame: Frame, flower: Flower, row: Int, count: Int, style: Style) {
  (text, shown) = if count == 0 { ("·", faint) } else { ("{count}", style) }
  put_right(edit frame, column_end(flower) - 2, row, text, shown)
}
