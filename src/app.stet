// The game as it's played in real time.
import io
import ./game { Game }
import ./market { Percent, lowest_price, opening_price }
import ./moves { Move, after_move, played, replay }
import ./order { Order }
import ./save { Save, reads_back }

// The price falls by one step in each beat.
pub const beat_time = 50ms

// How many beats the player gets to look at a cart before its clock starts, and after its sale.
const beats_to_roll_in = 44
const beats_after_sale = 36

pub type Mode =
  | playing
  | paused
  | reading_help
  // The player has asked to quit, but the season couldn't be saved.
  | warning
  // A saved season has been loaded. If the player confirms, one with this seed replaces it.
  | offering(new_seed: Int)
  | confirming(new_seed: Int)

pub type Notice = delivered(Order) | short(Order)

pub type App {
  pub readonly game: Game,
  // Every move that has been made in this game.
  moves: List<Move> = [],
  pub readonly mode: Mode = :reading_help,
  // How long the current phase has lasted.
  pub readonly beats: Size = 0,
  // The price that the player has named.
  pub readonly price: Percent = 100,
  // Whether a bid at that price stands on the cart that's for sale.
  pub readonly has_bid: Bool = false,
  // The answer to the player's last try at a delivery. It stays until the next cart, if it's
  // still true.
  pub readonly notice: Notice? = none,
  pub readonly is_save_due: Bool = true,
  // Why the last save failed, if it did.
  pub readonly save_problem: io.Error? = none,
  // Whether the player left by Ctrl-C.
  pub readonly is_interrupted: Bool = false,
}
  // The seed and the moves, which are what's saved, always give the game as it stands.
  claim identical(played(@game.seed, @moves), some(@game))
  // The player is never told that an order is short of stems while the buckets hold all of them.
  claim if @notice is some(:short(order)) { not @game.player.can_fill(order) }
  // A bid ends with its cart.
  claim if @has_bid { @game.phase is :rolling_in(_) | :bidding(_) }
  // Only B leaves a bid.
  claim every pub method except [toggle_bid] {
    if @has_bid { old @has_bid }
  }
  claim every pub method except [move_price, start_season] { @price == old @price }
  // The player's price alone never buys anything.
  claim every pub method except [buy, toggle_bid, start_season] {
    if not old @has_bid { @game.player.spent == old @game.player.spent }
  }
  // A bid that could buy is never kept waiting, so the clock can't pass it by.
  claim every pub method {
    if not is_bid_due(old self) { not is_bid_due(self) }
  }

// The running clock is at or below the price of a standing bid, and the till can pay.
spec fn is_bid_due(app: App) -> Bool {
  app.has_bid
    and app.mode is :playing
    and app.game.phase is :bidding(shown)
    and shown.price <= app.price
    and shown.cart.cost(shown.price) <= app.game.player.till
}

pub fn App.new(seed: Int) -> App {
  claim result.price == 100 and not result.has_bid

  App { game: Game.new(seed) }
}

pub fn App.to_save(self) -> Save {
  Save { seed: @game.seed, moves: @moves, beats: @beats, price: @price, has_bid: @has_bid }
}

// Offers to carry on with this save, or else to start a season with `new_seed`.
pub fn App.from_save(save: Save, new_seed: Int) -> App {
  claim not is_bid_due(result)

  game = replay(save.seed, save.moves)
  App {
    game,
    moves: save.moves,
    mode: :offering(new_seed),
    beats: save.beats,
    price: save.price,
    has_bid: save.has_bid and game.cart_for_sale() is not none,
    is_save_due: false,
  }
}

pub fn App.set_mode(edit self, mode: Mode) {
  @mode = mode
  @act_on_bid()
}

// Until the player has chosen, the save file is left as it is.
pub fn App.is_choosing(self) -> Bool { @mode is :offering(_) | :confirming(_) }

// `store` writes the save file. A failure is noted, and isn't tried again until a save is next due.
pub fn App.save(edit self, store: fn([u8]) fails io.Error) {
  @is_save_due = false
  @save_problem = none
  store(@to_save().to_file()) catch e { @save_problem = e }
}

pub fn App.start_season(edit self, seed: Int) {
  claim @price == 100 and not @has_bid

  self = App { game: Game.new(seed), mode: :playing }
}

// Saves, and says whether the player may now leave. If that fails, they're warned first.
pub fn App.try_to_leave(edit self, store: fn([u8]) fails io.Error) -> Bool {
  if @is_choosing() { return true }
  @save(store)
  if @save_problem is none or @mode is :warning { return true }
  @mode = :warning
  false
}

pub fn App.note_interrupt(edit self) { @is_interrupted = true }

// Whether a cart is in the hall, so that the game moves on by itself.
pub fn App.is_running(self) -> Bool { @game.lot() is not none }

// Whether the hall is on the screen, in play or in a pause.
pub fn App.is_in_hall(self) -> Bool {
  @mode is :playing | :paused and @game.phase is not :week_over | :season_over
}

// The game changes only here, so no move is left out of a save.
fn App.record(edit self, move: Move) {
  @game = after_move(@game, move)
  @moves.push(move)
  if @game.cart_for_sale() is none { @has_bid = false }

  // A save takes a moment, so only a delivery causes one while a cart is for sale.
  if move is :fill(_) or @game.phase is not :rolling_in(_) | :bidding(_) { @is_save_due = true }
  if @notice is some(:short(order)) and @game.player.can_fill(order) { @notice = none }
}

fn App.make(edit self, move: Move) {
  claim not is_bid_due(self) and @price == old @price and if @has_bid { old @has_bid }
  claim if not old @has_bid and move is not :buy { @game.player.spent == old @game.player.spent }

  @record(move)
  @act_on_bid()
}

// A bid presses Space for the player, so the game itself never hears of one that doesn't win. Call
// this after any change that could let it buy. A rival wins a tie, since it buys within the tick.
fn App.act_on_bid(edit self) {
  if @has_bid
      and @mode is :playing
      and @game.phase is :bidding(current)
      and current.price <= @price
      and @game.player.can_pay(current.cart, current.price) {
    @record(:buy)
  }
}

pub fn App.beat(edit self) {
  @beats += 1
  match @game.phase {
    :rolling_in(_) => if @beats >= beats_to_roll_in { @advance() }
    :bidding(_) => {
      @make(:tick)
      @beats = 0
    }
    :settled(_) => if @beats >= beats_after_sale { @advance() }
    :morning | :evening(_) | :week_over | :season_over => {}
  }
}

pub fn App.advance(edit self) {
  if @game.phase is not :rolling_in(_) { @notice = none }
  @make(:advance)
  @beats = 0
}

pub fn App.buy(edit self) {
  if @game.phase is :bidding(_) { @make(:buy) }
}

pub fn App.let_go(edit self) {
  if @game.phase is :settled(_) { return }
  @make(:let_go)
  @beats = 0
}

pub fn App.move_price(edit self, steps: Int) {
  claim @price == min(max(old @price + steps, 30), 180)

  @price = (@price + steps).clamp(lowest_price, opening_price)
  @act_on_bid()
}

// Leaves a bid on the cart that's for sale, or withdraws it.
pub fn App.toggle_bid(edit self) {
  if @game.cart_for_sale() is none { return }
  @has_bid = not @has_bid
  @act_on_bid()
}

// Delivers the order in this row of the book, if it can.
pub fn App.fill(edit self, row: Size) {
  // During the auction, a number delivers the order that it stood beside that morning, or nothing.
  spec before = old @game
  claim if before.phase is :morning | :rolling_in(_) | :bidding(_) | :settled(_) {
    if before.morning_book.get(row) is some(meant)
        and before.player.orders.has(meant)
        and before.player.can_fill(meant) {
      is_permutation(before.player.orders, @game.player.orders + [meant])
        and @game.player.takings == before.player.takings + meant.pay
    } else {
      identical(@game, before)
    }
  }

  order = @game.numbered_orders().get(row) else return
  position = @game.player.orders.find(order) else return
  if @game.player.can_fill(order) {
    @make(:fill(u8(position)))
    @notice = :delivered(order)
  } else {
    @notice = :short(order)
  }
}

// Nothing calls this. It saves and loads, so that its claim is about the real file's bytes. They
// give back the very same game, in which the same keys then do the same things.
pub fn comes_back(app: App, new_seed: Int) -> App? {
  claim result is some(back) and identical(back.game, app.game) and back.beats == app.beats
  claim result is some(back) and back.price == app.price and back.has_bid == app.has_bid

  save = app.to_save()
  file = save.to_file()
  proof reads_back(save)
  App.from_save(try Save.from_file(file), new_seed)
}

// All that a key or the timer can do while a cart is in the hall.
pub type Action =
  | beat
  | advance
  | buy
  | let_go
  | fill(Size)
  | move_price(Int)
  | toggle_bid
  | set_mode(Mode)

fn after_action(take app: App, action: Action) -> App {
  match action {
    :beat => app.beat()
    :advance => app.advance()
    :buy => app.buy()
    :let_go => app.let_go()
    :fill(row) => app.fill(row)
    :move_price(steps) => app.move_price(steps)
    :toggle_bid => app.toggle_bid()
    :set_mode(mode) => app.set_mode(mode)
  }

  app
}

// Nothing calls this either. A second player, with no bid and any price, does the same as the
// first, and then presses Space if the first one's bid is due. Nothing else tells them apart.
pub fn bid_acts_as_space(app: App, action: Action, other_price: Percent) -> ProofOnly<Bool> {
  proved require not is_bid_due(app)
  claim result

  bidder = after_action(app, action)
  var by_hand = App { ..app, price: other_price, has_bid: false }, is_bid_left = app.has_bid
  if action is :toggle_bid {
    is_bid_left = not is_bid_left and app.game.phase is :rolling_in(_) | :bidding(_)
  } else {
    by_hand = after_action(by_hand, action)
  }

  if is_bid_left
      and by_hand.mode is :playing
      and by_hand.game.phase is :bidding(shown)
      and shown.price <= bidder.price
      and shown.cart.cost(shown.price) <= by_hand.game.player.till {
    by_hand.buy()
  }

  has_bid = is_bid_left and by_hand.game.phase is :rolling_in(_) | :bidding(_)
  proof_only(identical(bidder, App { ..by_hand, price: bidder.price, has_bid }))
}
