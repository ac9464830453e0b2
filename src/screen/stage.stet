// The cart that's for sale, beside the clock.
import extra/tui { Frame, Style }
import ../advice { Tone, advise }
import ../game { Game }
import ../lot { Lot }
import ../market { Cart, money }
import ./hall_layout as layout
import ./paint { bad, bloom, faint, good, ink, plain, put_centered, stems, strong }

const middle = layout.stage_left + layout.stage_columns / 2

// `shift` is how many columns the cart is to the right of where it stops.
pub fn draw(edit frame: Frame, current: Lot, game: Game, shift: Int) {
  cart = current.cart
  var floor = Frame.new((layout.stage_columns, layout.cart_rows))
  draw_cart(edit floor, cart, (layout.stage_columns - cart.stems - 4) / 2 + shift)
  frame.put_frame(layout.stage_left, layout.band_row, floor)

  put_centered(
    edit frame,
    middle,
    layout.stems_row,
    stems(cart.stems, cart.flower),
    ink(cart.flower),
  )
  (life, style) = if cart.days == 1 {
    ("wilt tonight", bad)
  } else {
    ("good for {cart.days} days", plain)
  }

  put_centered(edit frame, middle, layout.life_row, life, style)
  put_centered(
    edit frame,
    middle,
    layout.cost_row,
    "{money(cart.cost(current.price))} the cart",
    plain,
  )
  if game.lot_for_sale() is none { return }

  if not game.player.can_pay(cart, current.price) {
    warning = match cart.highest_price(game.player.till) {
      some(price) => "You can pay from {price}%"
      none => "You can't afford it"
    }

    put_centered(edit frame, middle, layout.can_pay_row, warning, bad)
  }

  draw_advice(edit frame, game)
}

// There's one bloom for each stem. They droop on their last day.
fn draw_cart(edit frame: Frame, cart: Cart, x: Int) {
  leaf = Style { color: if cart.days == 1 { :yellow } else { :green }, dim: cart.days == 1 }
  for stem in 0..cart.stems {
    head = stem % 2 + if cart.days == 1 { 1 } else { 0 }
    frame.put(x + 2 + stem, head, bloom(cart.flower), ink(cart.flower))
    for row in head + 1..3 { frame.put(x + 2 + stem, row, "│", leaf) }
  }

  frame.put(x, 3, "╭─{"┴".repeat(cart.stems)}─╮", plain)
  frame.put(x, 4, "╰┬{"─".repeat(cart.stems)}┬╯", plain)
  frame.put(x, 5, " O{" ".repeat(cart.stems)}O", plain)
}

fn draw_advice(edit frame: Frame, game: Game) {
  lines = advise(game)

  // A third line would reach the hall's message, so it takes the blank row above the advice.
  top = min(layout.advice_row, layout.message_row - lines.size)
  for at, line in lines {
    put_centered(edit frame, middle, top + at, line.text, style_of(line.tone))
  }
}

table style_of(tone: Tone) -> Style {
  :good_news => good
  :neutral   => strong
  :aside     => faint
  :warning   => bad
}
