// The opening screen when a season is saved.
import extra/tui { Frame }
import ../game { Game }
import ../market { money }
import ./paint { bad, date, page_middle, plain, put_banner, put_centered, strong }

pub fn draw(edit frame: Frame, game: Game, is_confirming: Bool) {
  put_banner(edit frame)
  put_centered(edit frame, page_middle, 9, "You have a season under way.", plain)
  put_centered(edit frame, page_middle, 11, date(game), strong)
  put_centered(edit frame, page_middle, 12, "Your till holds {money(game.player.till)}", strong)
  if is_confirming {
    put_centered(edit frame, page_middle, 15, "Start a new season? This one will be lost.", bad)
  } else {
    put_centered(edit frame, page_middle, 15, "Press Enter to carry on.", plain)
  }
}
