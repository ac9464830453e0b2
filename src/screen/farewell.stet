// What's left on the terminal after the game.
import ../accounts { totals }
import ../game { Game }
import ../market { money }

pub fn farewell(game: Game) -> Text {
  profit = money(totals(game.player).profit())
  "Week {game.week()}, {game.weekday()}. Profit in all: {profit}. Weeks won: {game.weeks_won}.\n"
    + "To be dealt the same carts again, add --seed {game.seed}"
}
