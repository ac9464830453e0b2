import ../game { is_same, pass_idle_week, rich_game, set_till_of }
import ../market { buyers }
import ../testing/pages { drawn, read_rows }
import ../testing/play { play_week }
import ../testing/player { Player }

// The lines of the last screen that say something, with one space between their words.
fn lines_of(game: Game) -> List<Text> {
  page = drawn((edit frame) => draw(edit frame, game)).text()
  read_rows(page, 1, page.lines().size - 1).filter(line => line != "")
}

// Plays a week with nothing for sale, from these tills.
fn pass_week(edit game: Game, tills: [Int; 4]) {
  for seat, till in tills { set_till_of(edit game, buyers[seat], till) }
  pass_idle_week(edit game)
}

test "the season is won by a cent more than the best rival has, and a tie isn't a win" {
  (till, headline, first, second) = each(
    (209_99, "You lost the season.", "1. Vera $210.00", "2. You $209.99"),
    (210_00, "You tied for first, and a tie isn't a win.", "1. Vera $210.00", "1. You $210.00"),
    (210_01, "You won the season!", "1. You $210.01", "2. Vera $210.00"),
  )

  var game = Game.new(1)
  for _ in 0..2 { pass_idle_week(edit game) }
  pass_week(edit game, [80_00, 80_00, 70_00, 80_00])
  pass_week(edit game, [till + 100_00, 310_00, 70_00, 195_00])
  game.advance()
  expect lines_of(game) == [
    headline,
    "till",
    first,
    second,
    "3. Noor $95.00",
    "4. Piet $70.00 out of business in week 3",
    "Weeks won: 0 of 4",
  ]
}

test "those in business rank first, and then the latest out, whatever their tills" {
  var game = Game.new(1)
  pass_week(edit game, [40_00, 39_00, 40_00, 40_00])
  pass_week(edit game, [10_00, 39_00, 20_00, 60_00])
  game.advance()
  expect lines_of(game) == [
    "You lost the season.",
    "till",
    "1. Noor $0.00",
    "2. Piet $20.00 out of business in week 2",
    "3. You $10.00 out of business in week 2",
    "4. Vera $39.00 out of business in week 1",
    "Weeks won: 0 of 2",
  ]
}

test "with every rival out, the player still has to pay every rent" {
  (till, headline) = each((280_00, "You won the season!"), (279_99, "You lost the season."))
  var game = Game.new(1)
  pass_week(edit game, [till, 39_00, 39_00, 39_00])
  for _ in 0..3 { pass_idle_week(edit game) }
  game.advance()
  expect lines_of(game)[0] == headline and lines_of(game)[2].starts_with("1. You")
  expect lines_of(game).has("Weeks won: 3 of 4")
}

test "the season ends after the fourth report, and N starts one with a new seed" {
  var game = rich_game(7)
  for _ in 0..4 { play_week(edit game, (_, _) => none) }
  var player = Player.in_game(game)
  expect player.screen.contains("The end of week 4")
  player.press("ccc\r\r\r")
  expect player.screen.contains("You won the season!")
  expect player.screen.contains("N start a new season")

  player.press("n")
  expect player.screen.contains("Week 1 of 4, Monday") and player.till() == "$100.00"
  expect player.app.game.seed != 7 and is_same(player.app.game, Game.new(player.app.game.seed))
}
