// The colors, names and small drawing helpers that the screens share.
import extra/tui { Frame, Style }
import ../game { Game, weeks_per_season }
import ../market { Buyer, Cents, Flower, money }

// Every screen is laid out on a page of this size.
pub const page_columns = 80
pub const page_rows = 24
pub const page_middle = page_columns / 2

pub const plain = Style {}
pub const strong = Style { bold: true }
pub const faint = Style { dim: true }
pub const good = Style { color: :green, bold: true }
pub const bad = Style { color: :red, bold: true }

pub table ink(flower: Flower) -> Style {
  :daisy => Style { color: :yellow, bold: true }
  :tulip => Style { color: :magenta, bold: true }
  :iris  => Style { color: :numbered(69), bold: true }
  :rose  => Style { color: :red, bold: true }
  :lily  => Style { color: :cyan, bold: true }
}

pub table bloom(flower: Flower) -> Str {
  :daisy => "❀"
  :tulip => "Ψ"
  :iris  => "✤"
  :rose  => "@"
  :lily  => "✶"
}

pub table name(buyer: Buyer) -> Str {
  :you          => "You"
  :rival(:vera) => "Vera"
  :rival(:piet) => "Piet"
  :rival(:noor) => "Noor"
}

pub fn stems(count: Int, flower: Flower) -> Text {
  "{count} {if count == 1 { flower.name } else { flower.plural }}"
}

pub fn date(game: Game) -> Text { "Week {game.week()} of {weeks_per_season}, {game.weekday()}" }

pub fn signed(profit: Cents) -> Text {
  if profit > 0 { "+{money(profit)}" } else { money(profit) }
}

pub fn profit_style(profit: Cents) -> Style {
  if profit < 0 { bad } else { good }
}

// The text ends just before column `end`.
pub fn put_right(edit frame: Frame, end: Int, row: Int, text: Str, style: Style) {
  frame.put(end - text.char_count(), row, text, style)
}

pub fn put_centered(edit frame: Frame, middle: Int, row: Int, text: Str, style: Style) {
  frame.put(middle - text.char_count() / 2, row, text, style)
}

// A bar across the top of the page.
pub fn put_title(edit frame: Frame, middle: Str, right: Str) {
  bar = Style { color: :black, background: :green }
  frame.put(0, 0, " Flowers on the Clock".pad_end(page_columns), bar)
  put_centered(edit frame, page_middle, 0, middle, bar)
  put_right(edit frame, page_columns - 1, 0, right, bar)
}

// A bed of flowers and the game's name, across the top of an opening screen.
pub fn put_banner(edit frame: Frame) {
  for column in 0..page_columns by 3 {
    flower = Flower.all[column / 3 % Flower.all.size]
    head = column / 3 % 2
    frame.put(column + 1, head, bloom(flower), ink(flower))
    for row in head + 1..3 { frame.put(column + 1, row, "│", Style { color: :green }) }
  }

  frame.put(0, 3, "▔".repeat(page_columns), Style { color: :green })
  put_centered(edit frame, page_middle, 4, "F L O W E R S   O N   T H E   C L O C K", strong)
}

// Lists keys and what they do, along the bottom of the page.
pub fn put_keys(edit frame: Frame, keys: [(Str, Str)]) {
  frame.put(0, page_rows - 1, " ", plain)
  for (key, action) in keys {
    frame.append(key, Style { color: :green, bold: true })
    frame.append(" {action}   ", plain)
  }
}

expect market.buyers.map(buyer => name(buyer)) == ["You", "Vera", "Piet", "Noor"]
expect stems(1, :lily) == "1 lily" and stems(2, :lily) == "2 lilies"
expect signed(1) == "+$0.01" and signed(0) == "$0.00" and signed(-1) == "-$0.01"
