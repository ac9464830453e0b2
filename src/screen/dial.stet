// The auction clock: a ring that drains as the price falls, around the price in large digits.
import math { tau }
import extra/tui { Frame, Style }
import ../lot { Lot }
import ../market { Percent, lowest_price, money, opening_price }
import ./hall_layout as layout
import ./paint { faint, plain, put_centered }

// The ring is drawn in Braille, which has 2 by 4 dots in a cell, so its dots come out square.
const columns = 26
const rows = 13
const radius = 26.0
const left = layout.dial_left
const top = layout.band_row
const middle = left + columns / 2

// The bit for each dot of a Braille character, by row and then by column.
const dot_bits: [[u32; 2]; 4] = [[0x01, 0x08], [0x02, 0x10], [0x04, 0x20], [0x40, 0x80]]
const blank_braille: u32 = 0x2800

table large(char: Char) -> [Str; 3] {
  '0'  => ["┏━┓", "┃ ┃", "┗━┛"]
  '1'  => ["╺┓ ", " ┃ ", "╺┻╸"]
  '2'  => ["╺━┓", "┏━┛", "┗━╸"]
  '3'  => ["╺━┓", " ━┫", "╺━┛"]
  '4'  => ["╻ ╻", "┗━┫", "  ╹"]
  '5'  => ["┏━╸", "┗━┓", "╺━┛"]
  '6'  => ["┏━╸", "┣━┓", "┗━┛"]
  '7'  => ["╺━┓", "  ┃", "  ╹"]
  '8'  => ["┏━┓", "┣━┫", "┗━┛"]
  '9'  => ["┏━┓", "┗━┫", "╺━┛"]
  '$'  => ["  ", "$ ", "  "]
  else => [" ", " ", "▪"]  // The decimal point.
}

pub fn draw(edit frame: Frame, current: Lot) {
  draw_ring(edit frame, current.price)
  style = match current.state {
    :falling => Style { ..heat(F64(current.price)), bold: true }
    :sold(:you) => paint.good
    :sold(:rival(_)) | :unsold => faint
  }

  price = money(current.cart.stem_price(current.price))
  for row in 0..3 {
    put_centered(
      edit frame,
      middle,
      top + 4 + row,
      price.char_list().map(char => large(char)[row]).join(""),
      style,
    )
  }

  put_centered(edit frame, middle, top + 7, "a stem", faint)
  put_centered(edit frame, middle, top + 8, "{current.price}% of usual", plain)
}

// The clock before the auction.
pub fn draw_idle(edit frame: Frame, weekday: Str) {
  draw_ring(edit frame, opening_price)
  put_centered(edit frame, middle, top + 5, weekday, paint.strong)
  put_centered(edit frame, middle, top + 6, "6:00 am", plain)
}

fn heat(price: F64) -> Style {
  Style { color: if price > 130.0 { :red } else if price > 80.0 { :yellow } else { :green } }
}

fn draw_ring(edit frame: Frame, price: Percent) {
  for row in 0..rows {
    for column in 0..columns { draw_cell(edit frame, column, row, price) }
  }
}

// The ring is thick up to the price, and a thin track beyond it.
fn draw_cell(edit frame: Frame, column: Int, row: Int, price: Percent) {
  var bits: u32 = 0, style = faint
  for down, pair in dot_bits {
    for across, bit in pair {
      x = F64(column * 2 + across) + 0.5 - radius
      y = F64(row * 4 + down) + 0.5 - radius
      depth = radius - (x * x + y * y).sqrt()
      if not (0.0 <= depth < 4.0) { continue }
      here = price_at(x, y)
      if here <= F64(price) { style = heat(here) }
      if here <= F64(price) or depth < 1.0 { bits |= bit }
    }
  }

  if bits == 0 { return }
  dots = Char.of(blank_braille + bits) else panic("every pattern of dots is a character")
  frame.put(left + column, top + row, "{dots}", style)
}

// Prices rise clockwise from the top, so the ring drains backward, as a real auction clock does.
fn price_at(x: F64, y: F64) -> F64 {
  turn = x.atan2(-y) / tau
  F64(lowest_price) + (turn - turn.floor()) * F64(opening_price - lowest_price)
}

expect Set.of("0123456789$.".char_list().map(char => large(char).join(""))).size == 12
