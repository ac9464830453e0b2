import ../game { set_till_of }
import ../market { buyers }
import ../play { play_week }

// The lines of the last screen that say something, with one space between their words.
fn lines_of(game: Game) -> List<Text> {
  var frame = Frame.new((80, 24))
  draw(edit frame, game)
  frame.text().lines()[1..].map(line => line.words().list().join(" ")).filter(line => line != "")
}

test "the season is won by a cent more than the best rival has, and a tie isn't a win" {
  (till, headline, first, second) = each(
    (209_99, "You lost the season.", "1. Vera $210.00", "2. You $209.99"),
    (210_00, "You tied for first, and a tie isn't a win.", "1. Vera $210.00", "1. You $210.00"),
    (210_01, "You won the season!", "1. You $210.01", "2. Vera $210.00"),
  )

  var game = Game.new(1)
  for _ in 0..4 { play_week(edit game, (_, _) => none) }
  for seat, amount in [till, 210_00, 70_00, 95_00] { set_till_of(edit game, buyers[seat], amount) }
  game.advance()
  expect lines_of(game) == [
    headline,
    "till",
    first,
    second,
    "3. Noor $95.00",
    "4. Piet $70.00",
    "Weeks won: {game.weeks_won} of 4",
  ]
}
