// Which screen is shown, and what each key does.
import extra/term_ui as ui
import extra/tui { Frame }
import ./app { App, beat_time }
import ./screen/hall
import ./screen/paint { page_columns, page_rows, put_keys }
import ./screen/report

// This runs again after every key or timer, so the state changes only inside a handler.
pub fn show(edit app: App) {
  handle_keys(edit app)
  if app.is_running() and ui.every("beat", beat_time) { app.beat() }
  ui.canvas((edit frame) => {
    left = max(frame.columns - page_columns, 0) / 2
    top = max(frame.rows - page_rows, 0) / 2
    frame.put_frame(left, top, page(app))
  })
}

fn is_typed(letter: Char) -> Bool {
  ui.is_pressed(:char(letter)) or ui.is_pressed(:char(letter.upper_ascii()))
}

// Space does nothing but buy, so a press that comes just too late can't skip a screen.
fn handle_keys(edit app: App) {
  if is_typed('q') { ui.quit() }
  if app.is_running() {
    if ui.is_pressed(:char(' ')) { app.buy() }
    if is_typed('n') { app.let_go() }
  } else if ui.is_pressed(:enter) {
    app.advance()
  }

  for position, digit in ['1', '2', '3'] {
    if ui.is_pressed(:char(digit)) { app.fill(position) }
  }
}

fn page(app: App) -> Frame {
  var frame = Frame.new((page_columns, page_rows))
  if app.game.phase is :week_over {
    report.draw(edit frame, app.game)
  } else {
    hall.draw(edit frame, app)
  }

  put_keys(edit frame, keys(app))
  frame
}

fn keys(app: App) -> List<(Str, Str)> {
  match app.game.phase {
    :morning => [("Enter", "start the auction"), ("1-3", "deliver"), ("Q", "quit")]
    :rolling_in(_) | :bidding(_) | :settled(_) => [
      ("Space", "buy"),
      ("N", "let it go"),
      ("1-3", "deliver"),
      ("Q", "quit"),
    ]
    :evening(_) => [("Enter", "go on"), ("Q", "quit")]
    :week_over => [("Enter", "start the next week"), ("Q", "quit")]
  }
}
