// The page that opens the game, and explains it.
import extra/tui { Frame }
import ../market { lowest_price, opening_price }
import ./paint { plain, put_banner }

const lines: List<(Text, Text)> = [
  (
    "The clock",
    "Each cart starts at {opening_price}% of its usual price, and falls to {lowest_price}%.",
  ),
  ("", "The first to jump in gets it all. Space buys, and N lets it go."),
  ("Your bid", "Up and Down move your price by 5, and Right and Left by 1."),
  ("", "B leaves a bid on this cart, or withdraws it. It buys once the"),
  ("", "clock is down to your price and you can pay. Rivals win ties."),
  ("Your shop", "An order pays only when you have every stem. It goes out after"),
  ("", "the auction, or at once by its number, which holds all morning."),
  ("", "Stems wilt, so the advice can say what you'll need tomorrow."),
  ("Your rivals", "They can't see your orders, but remember what you paid, and try"),
  ("", "to jump in just ahead. Vera goes by your last few buys, Piet by"),
  ("", "many, and Noor by each flower. A few cheap buys may lull them."),
  ("Your till", "You start with $100, and get no credit. Deliver early for cash."),
  ("", "Pay each Friday's rent ($40, $60, $80, $100), or you're out."),
  ("To win", "Pay all four rents, and end with more in your till than any"),
  ("", "rival that's left. After the last day, leftovers are worthless."),
  ("", "A week's best profit wins that week. C goes on from its report."),
  ("Coming back", "Your season is saved for you, in flowers.save or a --save file,"),
  ("", "unless that file was changed elsewhere, as by a second window."),
]

pub fn draw(edit frame: Frame) {
  put_banner(edit frame)
  for row, (heading, line) in lines {
    frame.put(2, 5 + row, heading, paint.good)
    frame.put(15, 5 + row, line, plain)
  }
}

test "the whole help fits above the keys" {
  var frame = Frame.new((paint.page_columns, paint.page_rows - 1))
  draw(edit frame)
  expect lines.all(((heading, line)) => frame.text().contains("  {heading.pad_end(13)}{line}"))
}
