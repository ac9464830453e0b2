// The opening screen when a season is saved.
import extra/tui { Frame }
import ../game { Game }
import ../market { money }
import ./help { draw_banner }
import ./paint { bad, date, plain, put_centered, strong }

const middle = paint.page_columns / 2

pub fn draw(edit frame: Frame, game: Game, is_confirming: Bool) {
  draw_banner(edit frame)
  put_centered(edit frame, middle, 9, "You have a season under way.", plain)
  put_centered(edit frame, middle, 11, date(game), strong)
  put_centered(edit frame, middle, 12, "Your till holds {money(game.player.till)}", strong)
  if is_confirming {
    put_centered(edit frame, middle, 15, "Start a new season? This one will be lost.", bad)
  } else {
    put_centered(edit frame, middle, 15, "Press Enter to carry on.", plain)
  }
}
