// Types into the built program, PROGRAM, on a terminal of its own, and checks what it draws.
//
// Each story is played in real time, in an empty folder of its own. So keep them few and short, and
// test whole screens with the Player in src/testing/player.tests.
import exec
import io
import net
import tasks
import extra/tui
import /src/app { App }

const up = "\x1b[A"
const down = "\x1b[B"
const left = "\x1b[D"

// Plays the program's output on `screen`, which is a terminal emulator, until that shows `text`.
fn wait_for(terminal: net.Conn, edit screen: tui.Pane, text: Str) {
  while not screen.frame(0).text().contains(text) {
    output = tasks.limit_waits(10s, () => terminal.next()) catch _ { none }
    _ = screen.push(output else panic("it didn't show {text}, but {screen.frame(0).text()}"))
  }
}

fn program() -> Setting { Env.get("PROGRAM") else panic("PROGRAM isn't set") }

// Runs the program in `folder`. Each step waits for some text, and then types some keys.
fn play(folder: Path, steps: [(Str, Str)]) {
  play_with("{program()}", folder, () => {}, steps)
}

// The same, but runs this command, and calls `meanwhile` once the first step's text is shown.
fn play_with<E>(command: exec.Command, folder: Path, meanwhile: fn() fails E, steps: [(Str, Str)]) {
  options = exec.Start {
    input: :terminal,
    output: :terminal,
    folder,
    rows: 24,
    columns: 80,
    input_permit: exec.any_input(),
  }

  :started(child) = exec.start(command, options) else panic("it didn't start")
  terminal = Exec.stream(child, :input) else panic("it has no terminal")
  var screen = tui.Pane.new(80, 24, 0)
  for number, (text, keys) in steps {
    wait_for(terminal, edit screen, text)
    if number == 0 { meanwhile() }
    terminal.add(keys.bytes)
  }

  // Read to the end, since it can't end while the terminal's buffer is full.
  while tasks.limit_waits(10s, () => terminal.next()) is not none {}
  if not exec.wait_for_end(child) is :exited(0) { panic("it didn't end cleanly") }
}

// A season at its fourth report, in which no cart was let go, so its save is about as long as any.
fn long_season() -> App {
  for seed in 0..100 {
    var app = App.new(seed)
    while app.game.phase is not :week_over or not app.game.is_last_week() {
      if app.game.phase is :bidding(current)
          and current.price <= 100
          and app.game.player.short_of(current.cart.flower) * 2 >= current.cart.stems {
        app.buy()
      }

      if app.is_running() { app.beat() } else { app.advance() }
    }

    if app.game.week() == 4 { return app }
  }

  panic("no season lasted four weeks")
}

fn save_season(folder: Path, app: App) { io.save("{folder}/flowers.save", app.to_save().to_file()) }

fn follow_the_readme_to_a_first_order(folder: Path) {
  io.make_folders("{folder}/tmp")
  play_with("{program()} --seed 179 --save tmp/first.save", folder, () => {}, [
    ("To win", "\r"),
    ("Week 1 of 4, Monday", up),
    ("Your price 105%", "\rn"),
    ("Noor buys at 77%.", ""),
    ("to finish a $51.00 order", "b"),
    ("Bid left at 105%", ""),
    ("Yours! 9 roses for $28.35.", "2"),
    ("Delivered The big apology, for $51.00", ""),
    ("$122.65", "qq"),
  ])
}

fn buy_a_cart_and_come_back(folder: Path) {
  play(folder, [("To win", "\r"), ("Week 1 of 4, Monday", "\r"), ("Going", " "), ("Yours!", "qq")])
  if not io.exists("{folder}/flowers.save") { panic("it didn't save") }
  play(folder, [("a season under way", "\r"), ("Paused.", "q")])
}

fn leave_a_bid_and_come_back_to_win_with_it(folder: Path) {
  save_season(folder, App.new(179))
  play(folder, [
    ("a season under way", "\r"),
    ("Your price 100%", down + left + "\rb"),
    ("Bid left at 94%", "qq"),
  ])
  play(folder, [
    ("a season under way", "\r"),
    ("Bid left at 94%", "\r"),
    ("Yours! 8 irises for $15.04.", "qq"),
  ])
}

fn finish_a_long_season_and_start_afresh(folder: Path) {
  save_season(folder, long_season())
  play(folder, [("Week 4 of 4, Friday", "\r"), ("end of week 4", "c"), ("end of the season", "qq")])
  play(folder, [("To win", "q")])
}

fn keep_what_a_second_window_bought(folder: Path) {
  save_season(folder, App.new(179))
  play_with(
    "{program()}",
    folder,
    () => play(folder, [
      ("a season under way", "\r"),
      ("Your price 100%", up.repeat(16) + "\rb"),
      ("Yours!", "qq"),
    ]),
    [("a season under way", "\rqq"), ("the file was changed elsewhere", "q")],
  )
  play(folder, [("Your till holds $71.20", "q")])
}

fn main() {
  io.with_temp_folder(follow_the_readme_to_a_first_order)
  io.with_temp_folder(buy_a_cart_and_come_back)
  io.with_temp_folder(leave_a_bid_and_come_back_to_win_with_it)
  io.with_temp_folder(finish_a_long_season_and_start_afresh)
  io.with_temp_folder(keep_what_a_second_window_bought)
}
