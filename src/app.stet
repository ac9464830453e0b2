// The game as it's played in real time. This file has its state, its modes and the one way to make
// a move, and each part adds one job.
part app/timing, app/bid, app/delivery, app/saving, app/proofs

import io
import ./game { Game }
import ./market { Percent, lowest_price, opening_price }
import ./moves { Move, after_move, played, replay }
import ./order { Order }
import ./save { Save, reads_back }

pub type Mode =
  | playing
  | paused
  | reading_help
  // The player has asked to quit, but the season couldn't be saved.
  | warning
  // A saved season has been loaded. If the player confirms, one with this seed replaces it.
  | offering(new_seed: Int)
  | confirming(new_seed: Int)

pub type App {
  pub readonly game: Game,
  // Every move that has been made in this game.
  moves: List<Move> = [],
  pub readonly mode: Mode = :reading_help,
  // How long the current phase has lasted. It stays at 0 while the price falls.
  pub readonly beats: Size = 0,
  // The price that the player has named.
  pub readonly price: Percent = 100,
  // Whether a bid at that price stands on the cart that's for sale.
  pub readonly has_bid: Bool = false,
  // The answer to the player's last try at a delivery. It stays until the next cart, if it's
  // still true.
  pub readonly notice: Notice? = none,
  pub readonly is_save_due: Bool = true,
  // Why the last save failed, if it did.
  pub readonly save_problem: io.Error? = none,
  // Whether the player left by Ctrl-C.
  pub readonly is_interrupted: Bool = false,
}
  // The seed and the moves, which are what's saved, always give the game as it stands.
  claim identical(played(@game.seed, @moves), some(@game))
  // The player is never told that an order is short of stems while the buckets hold all of them.
  claim if @notice is some(:short(order)) { not @game.player.can_fill(order) }
  // A bid ends with its cart.
  claim if @has_bid { @game.phase is :rolling_in(_) | :bidding(_) }
  // Only B leaves a bid.
  claim every pub method except [toggle_bid] {
    if @has_bid { old @has_bid }
  }
  claim every pub method except [move_price, start_season] { @price == old @price }
  // The player's price alone never buys anything.
  claim every pub method except [buy, toggle_bid, start_season] {
    if not old @has_bid { @game.player.spent == old @game.player.spent }
  }
  // A bid that could buy is never kept waiting, so the clock can't pass it by.
  claim every pub method {
    if not is_bid_due(old self) { not is_bid_due(self) }
  }

// The running clock is at or below the price of a standing bid, and the till can pay.
spec fn is_bid_due(app: App) -> Bool {
  app.has_bid
    and app.mode is :playing
    and app.game.phase is :bidding(shown)
    and shown.price <= app.price
    and shown.cart.cost(shown.price) <= app.game.player.till
}

pub fn App.new(seed: Int) -> App {
  claim result.price == 100 and not result.has_bid

  App { game: Game.new(seed) }
}

pub fn App.start_season(edit self, seed: Int) {
  claim @price == 100 and not @has_bid

  self = App { game: Game.new(seed), mode: :playing }
}

pub fn App.set_mode(edit self, mode: Mode) {
  @mode = mode
  @act_on_bid()
}

// Until the player has chosen, the save file is left as it is.
pub fn App.is_choosing(self) -> Bool { @mode is :offering(_) | :confirming(_) }

// Whether the hall is on the screen, in play or in a pause.
pub fn App.is_in_hall(self) -> Bool {
  @mode is :playing | :paused and @game.phase is not :week_over | :season_over
}

// The game changes only here, so no move is left out of a save. This doesn't let a standing bid
// buy, so only the bid itself calls it directly.
fn App.apply_move(edit self, move: Move) {
  @game = after_move(@game, move)
  @moves.push(move)
  is_for_sale = @game.lot_for_sale() is not none
  if not is_for_sale { @has_bid = false }

  // A save takes a moment, so only a delivery causes one while a cart is for sale.
  if move is :fill(_) or not is_for_sale { @is_save_due = true }
  if @notice is some(:short(order)) and @game.player.can_fill(order) { @notice = none }
}

// Every move of the player or the timer comes this way, since it may let a standing bid buy.
fn App.apply_move_then_bid(edit self, move: Move) {
  claim not is_bid_due(self) and @price == old @price and if @has_bid { old @has_bid }
  claim if not old @has_bid and move is not :buy { @game.player.spent == old @game.player.spent }

  @apply_move(move)
  @act_on_bid()
}
