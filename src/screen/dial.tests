import ../testing/pages { drawn }
import ../testing/player { Player }

test "the ring drains as the price falls" {
  var dots = List<Int>()
  for price in [180, 140, 100, 60, 30] {
    page = drawn((edit frame) => draw_ring(edit frame, Percent(price))).text()
    cells = page.char_list().filter(char => Int(char) > blank_braille)
    dots.push(cells.sum(char => u32(Int(char) - blank_braille).count_ones()))
  }

  expect every at in 1..dots.size { dots[at] < dots[at - 1] }
}

// Every style that the large digits are drawn in.
fn digit_styles(page: Frame) -> List<Style> {
  var styles = List<Style>()
  for row in page.runs()[5..8] {
    for run in row {
      if run.text.chars.any(char => "┏┓┗┛┃━".char_list().has(char)) {
        styles.push_unique(run.style)
      }
    }
  }

  styles
}

test "the large digits go from red to yellow to green, and are dim once a rival has bought" {
  var player = Player(seed: 179)
  player.wait_for_clock()
  for (highest, lowest, color) in [
    (180, 131, tui.Color.red),
    (130, 81, :yellow),
    (80, 78, :green),
  ] {
    for price in reverse lowest..=highest {
      expect player.screen.contains("{price}% of usual")
      expect digit_styles(player.frame) == [Style { color, bold: true }]
      player.wait(1)
    }
  }

  expect player.message() == "Noor buys at 77%."
  expect digit_styles(player.frame) == [Style { dim: true }]
}
