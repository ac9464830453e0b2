// A player at the keyboard, who presses keys, waits and reads the screen. A Session runs the real
// view with no terminal.
import io
import extra/term_ui as ui
import extra/tui { Color, Frame }
import ../app { App, beat_time, load, playing }
import ../game { Game }
import ../view
import ./pages { advice_on, read_row, read_rows }

// What a terminal sends for the arrows.
pub const up = "\x1b[A"
pub const down = "\x1b[B"
pub const right = "\x1b[C"
pub const left = "\x1b[D"

// `screen` is the text of `frame`, and `file` is what was last saved.
pub data Player {
  app: App,
  session: ui.Session,
  frame: Frame = Frame.new((0, 0)),
  screen: Text = "",
  file: List<u8> = [],
  is_disk_full: Bool = false,
}

pub fn Player.new(size: (Int, Int) = (80, 24), seed: Int = 1) -> Player {
  var player = Player { app: App.new(seed), session: ui.Session.new(size) }
  player.press("\r")  // Leaves the help.
  player
}

pub fn Player.in_game(game: Game) -> Player {
  var player = Player { app: playing(game), session: ui.Session.new((80, 24)) }
  player.look()
  player
}

// Starts again from what was last saved, with `--seed 5`.
pub fn Player.restarted(self) -> Player {
  var player = Player { app: load(@file, 5), session: ui.Session.new((80, 24)), file: @file }
  player.look()
  player
}

pub fn Player.quit_and_return(edit self) {
  @press("\x03")
  self = @restarted()
  @press("\r")
}

pub fn Player.look(edit self) {
  edit app = @app
  edit file = @file
  is_disk_full = @is_disk_full
  @frame = @session.render((edit provider) => with ui.View = edit provider {
    view.show(edit app, contents => {
      if is_disk_full { fail io.error("flowers.save", :full) }
      file = copy contents
    })
  })

  @screen = @frame.text()
}

pub fn Player.press(edit self, keys: Str) {
  @session.send_keys(keys)
  @look()
}

pub fn Player.wait(edit self, beats: Int) {
  for _ in 0..beats {
    @session.advance(beat_time)
    @look()
  }
}

// Waits for the next cart's clock to start.
pub fn Player.wait_for_clock(edit self) {
  if @app.game.phase is :morning { @press("\r") }
  while @app.game.phase is not :bidding(_) { @wait(1) }
}

// Lets carts go until the clock starts for this one, counted from the top of the catalog.
pub fn Player.wait_for_cart(edit self, number: Int) {
  @wait_for_clock()
  while @app.game.results.size + 1 < number {
    @press("n")
    @wait_for_clock()
  }
}

// Waits until the clock shows this price, or the cart has gone.
pub fn Player.wait_for_price(edit self, price: Int) {
  while @app.game.phase is :bidding(current) and current.price > price { @wait(1) }
}

pub fn Player.wait_for_sale(edit self) {
  while @app.game.phase is not :settled(_) { @wait(1) }
}

pub fn Player.buy_carts(edit self, numbers: [Int]) {
  for number in numbers {
    @wait_for_cart(number)
    @press(" ")
  }
}

pub fn Player.buy_next_cart_at(edit self, price: Int) {
  @wait_for_clock()
  @wait_for_price(price)
  @press(" ")
}

pub fn Player.finish_morning(edit self) {
  if @app.game.phase is :morning { @press("\r") }
  while @app.is_running() {
    @press("n")
    @wait(1)
  }
}

// Plays until Friday evening, and lets every cart go.
pub fn Player.wait_for_friday_evening(edit self) {
  @finish_morning()
  while @app.game.weekday() != "Friday" {
    @press("\r")
    @finish_morning()
  }
}

pub fn Player.finish_week(edit self) {
  @wait_for_friday_evening()
  @press("\r")
}

pub fn Player.advice(self) -> List<(Text, Color)> { advice_on(@frame) }

// The line of the hall that says how the cart is going, and whether a bid stands.
pub fn Player.message(self) -> Text { read_row(@screen, 14) }

// What the hall says after "Your price".
pub fn Player.price(self) -> Text {
  (_, some(rest)) = @screen.lines()[15].cut_text("Your price") else panic("the price isn't shown")
  rest.replace("─", "").trim()
}

// The sum that the hall gives for the till.
pub fn Player.till(self) -> Text {
  (_, some(sum)) = @screen.lines()[21].cut_text("Your till") else panic("the till isn't shown")
  sum.trim()
}

pub fn Player.order_row(self, number: Int) -> Text { read_row(@screen, 16 + number) }

pub fn Player.order_without_recipe(self, number: Int) -> Text {
  row = @order_row(number)
  words = row.words().list()
  pay = words.find_where(word => word.starts_with("$")) else panic("there's no such order")
  "{words[..pay - 5].join(" ")} {words[pay..].join(" ")}"
}

// The evening's lines that begin with these words, without the catalog that's beside them.
pub fn Player.evening(self, heading: Str) -> List<Text> {
  @screen.lines()[4..14]
    .map(line => line.first_bytes(55).trim())
    .filter_map(line => line.strip_prefix(heading).map(rest => "{rest.trim()}"))
}

// The player's row of the report, from its profit on.
pub fn Player.report_row(self) -> Text {
  rows = read_rows(@screen, 5, 4)
  row = rows.first_where(line => line.starts_with("You")) else panic("no row")
  row.split(' ').list()[5..].join(" ")
}

// With 9 roses bought at 180%, the sixth cart, of 12 lilies, is rolling in.
pub fn player_before_lilies() -> Player {
  var player = Player(seed: 179)
  expect player.till() == "$100.00"
  player.buy_carts([2])
  expect player.till() == "$51.40"
  player.wait_for_cart(5)
  player.press("n")
  while player.app.game.phase is not :rolling_in(_) { player.wait(1) }
  expect player.screen.contains("You can pay from 107%") and player.screen.contains("You need")
  player
}
