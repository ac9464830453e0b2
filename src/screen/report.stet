// The end of the week: everyone's profit, and what each rival has come to believe about the player.
import extra/tui { Frame, Style }
import ../accounts { totals }
import ../belief { belief, memory }
import ../game { Game }
import ../market { Flower, Percent, Rival, buyers, lowest_price, money, opening_price }
import ./paint {
  bad, bloom, faint, good, ink, name, plain, profit_style, put_centered, put_right, put_title,
  signed, strong,
}

// Prices are marked on scales that start at this column.
const scale_left = 26
const percent_per_column = 3

pub fn draw(edit frame: Frame, game: Game) {
  put_title(
    edit frame,
    "The end of week {game.week()}",
    "Weeks won: {game.weeks_won} of {game.week()}",
  )
  draw_profits(edit frame, game)
  frame.put(0, 11, "─".repeat(paint.page_columns), faint)

  frame.put(1, 12, "What they believe", strong)
  for price in lowest_price..=opening_price by 30 {
    put_centered(edit frame, column_of(price), 12, "{price}%", faint)
  }

  draw_scale(edit frame, 13, "Your buys this week", good)
  for sale in game.sales_this_week() {
    if sale.buyer is :you {
      frame.put(column_of(sale.price), 13, "●", ink(sale.cart.flower))
    }
  }

  for rival in Rival.all { draw_belief(edit frame, game, rival, 15 + 2 * Int(rival)) }
}

fn draw_profits(edit frame: Frame, game: Game) {
  mine = game.this_week(:you)
  headline = if mine.profit() < 0 {
    "You lost {money(-mine.profit())}"
  } else {
    "You made a profit of {money(mine.profit())}"
  }

  ending = if game.has_won_week() { ", and won the week!" } else { "." }
  frame.put(1, 2, headline + ending, profit_style(mine.profit()))

  if not game.player.is_in_business() {
    frame.put(
      1,
      3,
      "You can't pay the rent of {money(game.rent())}, so you're out of business.",
      bad,
    )
  }

  headings: [Text; 8] = [
    "orders", "missed", "takings", "spent", "profit", "all weeks", "rent", "till",
  ]
  put_figures(edit frame, 4, headings, faint)
  ranked = buyers.sorted_by(buyer => (game.was_out(buyer), -game.this_week(buyer).profit()))
  for place, buyer in ranked {
    week = game.this_week(buyer)
    style = if buyer is :you { strong } else { plain }
    frame.put(1, 5 + place, name(buyer), style)
    put_figures(
      edit frame,
      5 + place,
      [
        "{week.filled}",
        "{week.missed}",
        money(week.takings),
        money(week.spent),
        signed(week.profit()),
        signed(totals(game.shop(buyer)).profit()),
        if week.rent == 0 { "none" } else { money(week.rent) },
        money(game.shop(buyer).till),
      ],
      style,
    )
  }

  gone = Rival.all.filter_map(
    who => game.shop(:rival(who)).out_in.map(week => "{name(:rival(who))} in week {week}")
  )
  if not gone.is_empty() {
    frame.put(1, 9, "Out of business: {gone.join(", ")}", strong)
  }

  frame.put(1, 10, "Your stems: {mine.carried_in} carried in + {mine.bought} bought", plain)
  frame.append(" = {mine.sold} sold + {mine.wilted} wilted + {mine.held} held", plain)
}

fn put_figures(edit frame: Frame, row: Int, figures: [Text; 8], style: Style) {
  for at, end in [12, 20, 30, 39, 49, 60, 69, 79] {
    put_right(edit frame, end, row, figures[at], style)
  }
}

fn column_of(price: Int) -> Int { scale_left + (price - lowest_price) / percent_per_column }

fn draw_scale(edit frame: Frame, row: Int, label: Str, style: Style) {
  frame.put(1, row, label, style)
  frame.put(scale_left, row, "·".repeat(column_of(opening_price) - scale_left + 1), faint)
}

// These beliefs come from the same function that the rival's next limit will.
fn draw_belief(edit frame: Frame, game: Game, rival: Rival, row: Int) {
  // A rival's memory runs on from earlier weeks.
  claim before belief(who, _, sales) { who == rival and sales == game.sales }

  recall = memory(rival)
  draw_scale(edit frame, row, name(:rival(rival)), strong)
  frame.put(
    6,
    row,
    "last {recall.buys} {if recall.is_by_flower { "of each kind" } else { "buys" }}",
    faint,
  )

  beliefs =
    Flower.all.filter_map(flower => belief(rival, flower, game.sales).map(price => (flower, price)))
  (_, first) = beliefs.first() else return frame.put(
    6,
    row + 1,
    "“I've never seen you buy, so I don't know what to think.”",
    plain,
  )

  if not recall.is_by_flower {
    frame.put(column_of(first), row, "◆", strong)
    return frame.put(6, row + 1, "“You jump in at about {first}%. {opinion(rival, first)}”", plain)
  }

  frame.put(6, row + 1, "“It depends on the flower. My notebook says:”", plain)
  for at, (flower, price) in beliefs {
    together = beliefs.count(((_, other)) => column_of(other) == column_of(price))
    if together == 1 {
      frame.put(column_of(price), row, bloom(flower), ink(flower))
    } else {
      frame.put(column_of(price), row, "{together}", strong)
      put_right(edit frame, 79, row + 1, "(a number marks several)", faint)
    }

    frame.put(7 + 14 * at, row + 2, "{bloom(flower)} {flower.name} {price}%", ink(flower))
  }
}

table opinion(rival: Rival, price: Percent) -> Str {
  :vera | 30..=64   => "Ice in your veins, darling."
  :vera | 65..=99   => "You do like to keep a girl waiting."
  :vera | 100..=134 => "A touch eager, lately."
  :vera | _         => "You simply can't help yourself."
  _     | 30..=64   => "Tighter than I am, and that's rare."
  _     | 65..=99   => "A steady hand."
  _     | 100..=134 => "Young folk are always in a hurry."
  _     | _         => "The growers must love you."
}
