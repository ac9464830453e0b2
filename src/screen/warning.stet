// What the player is told on trying to quit when the season can't be saved.
import io
import system
import extra/tui { Frame }
import ./paint { bad, page_columns, page_middle, plain, put_centered }

// The file's name, and why it couldn't be saved.
pub fn explain(problem: io.Error) -> Text {
  if problem.reason is not :changed { return problem.unquoted() }
  "{system.unquoted_line(problem.path)}: the file was changed elsewhere"
}

pub fn draw(edit frame: Frame, problem: io.Error) {
  put_centered(
    edit frame,
    page_middle,
    9,
    "If you quit now, all that isn't saved will be lost.",
    bad,
  )

  // The reason comes after the file's name, so a long one loses its start.
  room = page_columns - 2
  text = explain(problem)
  shown = if text.size > room { "…{text.last_bytes(room - 1)}" } else { text }
  put_centered(edit frame, page_middle, 11, shown, plain)
}
