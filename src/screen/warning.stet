// What the player is told on trying to quit when the season can't be saved.
import extra/tui { Frame }
import ./paint { bad, page_columns, plain, put_centered }

const middle = page_columns / 2

pub fn draw(edit frame: Frame, problem: Str) {
  put_centered(edit frame, middle, 9, "If you quit now, all that isn't saved will be lost.", bad)

  // The reason comes after the file's name, so a long one loses its start.
  room = page_columns - 2
  shown = if problem.size > room { "…{problem.last_bytes(room - 1)}" } else { "{problem}" }
  put_centered(edit frame, middle, 11, shown, plain)
}
