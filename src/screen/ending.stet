// The season's last screen: who won, and how everyone ranks.
import extra/tui { Frame }
import ../game { Game }
import ../market { money }
import ../standings { has_won_season, place, ranking }
import ./paint {
  bad, faint, good, name, page_middle, plain, put_centered, put_right, put_title, strong,
}

pub fn draw(edit frame: Frame, game: Game) {
  put_title(edit frame, "The end of the season", "")
  (headline, style) = if has_won_season(game) {
    ("You won the season!", good)
  } else if game.player.is_in_business() and place(game, :you) == 1 {
    ("You tied for first, and a tie isn't a win.", strong)
  } else {
    ("You lost the season.", bad)
  }

  put_centered(edit frame, page_middle, 4, headline, style)
  put_right(edit frame, 40, 7, "till", faint)
  for at, buyer in ranking(game) {
    row = 8 + at
    row_style = if buyer is :you { strong } else { plain }
    frame.put(20, row, "{place(game, buyer)}. {name(buyer)}", row_style)
    put_right(edit frame, 40, row, money(game.shop(buyer).till), row_style)
    if game.shop(buyer).out_in is some(week) {
      frame.put(43, row, "out of business in week {week}", plain)
    }
  }

  put_centered(edit frame, page_middle, 14, "Weeks won: {game.weeks_won} of {game.week()}", plain)
}
