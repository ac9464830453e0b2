// Draws a screen, and reads it back as a player would. The tests give their own rows and columns,
// so that they check the layout.
import extra/tui { Color, Frame }

pub fn drawn(draw: fn(edit Frame)) -> Frame {
  var frame = Frame.new((80, 24))
  draw(edit frame)
  frame
}

// A row of the page, with one space between its words.
pub fn read_row(page: Str, row: Size) -> Text { page.lines()[row].words().list().join(" ") }

pub fn read_rows(page: Str, first: Size, count: Size) -> List<Text> {
  List.filled_by(count, at => read_row(page, first + at))
}

// Each line of the advice, with its color. That's what stands between the clock and the catalog,
// below the cart's price.
pub fn advice_on(page: Frame) -> List<(Text, Color)> {
  var lines = List<(Text, Color)>()
  for row in page.runs()[11..14] {
    var column = 0
    for run in row {
      if 28 <= column < 55 and not run.text.is_blank() { lines.push((run.text, run.style.color)) }

      column += run.text.char_count()
    }
  }

  lines
}
