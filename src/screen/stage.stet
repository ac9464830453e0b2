// The cart that's for sale, beside the clock.
import extra/tui { Frame, Style }
import ../advice { Tone, advise }
import ../game { Game }
import ../lot { Lot }
import ../market { Cart, money }
import ./paint { bad, bloom, faint, good, ink, plain, put_centered, stems, strong }

const left = 30
const columns = 24
const middle = left + columns / 2

// `shift` is how many columns the cart is to the right of where it stops.
pub fn draw(edit frame: Frame, current: Lot, game: Game, shift: Int) {
  cart = current.cart
  var floor = Frame.new((columns, 6))
  draw_cart(edit floor, cart, (columns - cart.stems - 4) / 2 + shift)
  frame.put_frame(left, 1, floor)

  put_centered(edit frame, middle, 7, stems(cart.stems, cart.flower), ink(cart.flower))
  (life, style) = if cart.days == 1 {
    ("wilt tonight", bad)
  } else {
    ("good for {cart.days} days", plain)
  }

  put_centered(edit frame, middle, 8, life, style)
  put_centered(edit frame, middle, 9, "{money(cart.cost(current.price))} the cart", plain)
  if game.lot_for_sale() is none { return }

  if not game.player.can_pay(cart, current.price) {
    warning = match cart.highest_price(game.player.till) {
      some(price) => "You can pay from {price}%"
      none => "You can't afford it"
    }

    put_centered(edit frame, middle, 10, warning, bad)
  }

  draw_advice(edit frame, game)
}

// There's one bloom for each stem. They droop on their last day.
fn draw_cart(edit frame: Frame, cart: Cart, x: Int) {
  leaf = Style { color: if cart.days == 1 { :yellow } else { :green }, dim: cart.days == 1 }
  for stem in 0..cart.stems {
    head = stem % 2 + if cart.days == 1 { 1 } else { 0 }
    frame.put(x + 2 + stem, head, bloom(cart.flower), ink(cart.flower))
    for row in head + 1..3 { frame.put(x + 2 + stem, row, "│", leaf) }
  }

  frame.put(x, 3, "╭─{"┴".repeat(cart.stems)}─╮", plain)
  frame.put(x, 4, "╰┬{"─".repeat(cart.stems)}┬╯", plain)
  frame.put(x, 5, " O{" ".repeat(cart.stems)}O", plain)
}

fn draw_advice(edit frame: Frame, game: Game) {
  lines = advise(game)

  // Row 14 is for the hall's messages, so a third line takes the blank row above the advice.
  top = min(12, 14 - lines.size)
  for at, line in lines {
    put_centered(edit frame, middle, top + at, line.text, style_of(line.tone))
  }
}

table style_of(tone: Tone) -> Style {
  :good_news => good
  :neutral   => strong
  :aside     => faint
  :warning   => bad
}
