// Which screen is shown, and what each key does.
import io
import extra/term_ui as ui
import extra/tui { Frame, Style }
import ./app { App, beat_time }
import ./screen/ending
import ./screen/hall
import ./screen/help
import ./screen/offer
import ./screen/paint { page_columns, page_rows, put_keys }
import ./screen/report
import ./screen/warning
import ./seeds { seed_other_than }

// This runs again after every key or timer, so the state changes only inside a handler, or when one
// has made a save due. `store` writes the save file.
pub fn show(edit app: App, store: fn([u8]) fails io.Error) {
  ui.with_size((columns, rows) => {
    is_too_small = columns < page_columns or rows < page_rows
    if is_too_small or app.mode is not :playing {
      if is_typed('q') and app.try_to_leave(store) { ui.quit() }
    }

    if ui.is_pressed(:char('c'), mods: :ctrl) and app.try_to_leave(store) {
      app.note_interrupt()
      ui.quit()
    }

    if is_too_small {
      if app.mode is :warning { ui.text("Couldn't save! Press Q to quit anyway.") }

      // The clock stops, since it isn't fair to sell a cart that the player can't see.
      ui.text("Make the window at least {page_columns} by {page_rows} to play, or press Q to quit.")
      return
    }

    if app.is_in_hall() { price_and_bid(edit app) }
    match app.mode {
      :playing => play(edit app)
      :paused | :reading_help | :warning => wait(edit app)
      :offering(new_seed) => choose(edit app, new_seed)
      :confirming(new_seed) => confirm(edit app, new_seed)
    }

    if app.is_save_due { app.save(store) }
    ui.canvas(
      (edit frame) => frame.put_frame(
        (columns - page_columns) / 2,
        (rows - page_rows) / 2,
        page(app),
      )
    )
  })
}

fn is_typed(letter: Char) -> Bool {
  ui.is_pressed(:char(letter)) or ui.is_pressed(:char(letter.upper_ascii()))
}

// These keys work during a pause too.
fn price_and_bid(edit app: App) {
  if ui.is_pressed(:up) { app.move_price(5) }
  if ui.is_pressed(:down) { app.move_price(-5) }
  if ui.is_pressed(:right) { app.move_price(1) }
  if ui.is_pressed(:left) { app.move_price(-1) }
  if is_typed('b') { app.toggle_bid() }
}

// Space does nothing but buy, so a press that comes just too late can't skip a screen.
fn play(edit app: App) {
  if app.is_running() {
    if ui.is_pressed(:char(' ')) { app.buy() }
    if is_typed('n') { app.let_go() }
    if ui.every("beat", beat_time) { app.beat() }
  } else if app.game.phase is :week_over {
    // A report and the last screen can't be brought back, so neither is left by the key that led
    // to it.
    if is_typed('c') { app.advance() }
  } else if app.game.phase is :season_over {
    if is_typed('n') { app.start_season(seed_other_than(app.game.seed)) }
  } else if ui.is_pressed(:enter) {
    app.advance()
  }

  for at, digit in ['1', '2', '3'] {
    if ui.is_pressed(:char(digit)) { app.deliver(number: at + 1) }
  }

  // Q is next to 1 and 2, so the first Q only pauses.
  if is_typed('p') or is_typed('q') { app.set_mode(:paused) }
  if is_typed('h') { app.set_mode(:reading_help) }
}

fn wait(edit app: App) {
  if ui.is_pressed(:enter) or is_typed('p') { app.set_mode(:playing) }
  if is_typed('h') { app.set_mode(:reading_help) }
}

fn choose(edit app: App, new_seed: Int) {
  if ui.is_pressed(:enter) {
    app.set_mode(if app.is_running() { :paused } else { :playing })
  }

  if is_typed('n') { app.set_mode(:confirming(new_seed)) }
}

// Only Y confirms, so no key that's pressed twice can lose a season.
fn confirm(edit app: App, new_seed: Int) {
  if is_typed('y') { app.start_season(new_seed) }
  if is_typed('n') or ui.is_pressed(:enter) or ui.is_pressed(:escape) {
    app.set_mode(:offering(new_seed))
  }
}

fn page(app: App) -> Frame {
  var frame = Frame.new((page_columns, page_rows))
  if app.is_choosing() {
    offer.draw(edit frame, app.game, app.mode is :confirming(_))
  } else if app.mode is :warning and app.save_problem is some(problem) {
    warning.draw(edit frame, problem)
  } else if app.mode is :reading_help {
    help.draw(edit frame)
  } else if app.game.phase is :week_over {
    report.draw(edit frame, app.game)
  } else if app.game.phase is :season_over {
    ending.draw(edit frame, app.game)
  } else {
    hall.draw(edit frame, app)
  }

  if app.save_problem is not none {
    frame.put(0, 0, " Couldn't save the season ", Style { ..paint.bad, reverse: true })
  }

  put_keys(edit frame, keys(app))
  frame
}

fn keys(app: App) -> List<(Str, Str)> {
  match app.mode {
    :offering(_) => return [("Enter", "carry on"), ("N", "start a new season"), ("Q", "quit")]
    :confirming(_) => return [("Y", "yes, lose it"), ("N", "no, keep it"), ("Q", "quit")]
    :reading_help => return [("Enter", "play"), ("Q", "quit")]
    :paused if app.game.lot_for_sale() is not none => return [
      ("Enter", "carry on"),
      ("↑↓←→", "your price"),
      ("B", "bid"),
      ("Q", "save and quit"),
      ("H", "help"),
    ]
    :paused => return [("Enter", "carry on"), ("Q", "save and quit"), ("H", "help")]
    :warning => return [("Enter", "carry on"), ("Q", "quit without saving")]
    :playing => {}
  }

  main_keys: List<(Str, Str)> = match app.game.phase {
    :morning => [("Enter", "start the auction"), ("↑↓←→", "your price"), ("1-3", "deliver")]
    :rolling_in(_) | :bidding(_) | :settled(_) => [
      ("Space", "buy"),
      ("B", "bid"),
      ("N", "let it go"),
      ("1-3", "deliver"),
      ("P", "pause"),
    ]
    :evening(_) => [("Enter", "go on")]
    :week_over if app.game.is_last_week() => [("C", "see how the season ended")]
    :week_over => [("C", "start the next week")]
    :season_over => [("N", "start a new season")]
  }

  main_keys + [("H", "help"), ("Q", "quit")]
}
