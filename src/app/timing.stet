// How long each phase of a cart lasts, and the keys that cut one short.
part of app

// The price falls by one step in each beat.
pub const beat_time = 50ms

// How many beats the player gets to look at a cart before its clock starts, and after its sale.
const beats_to_roll_in = 44
const beats_after_sale = 36

// Whether a cart is in the hall, so that the game moves on by itself.
pub fn App.is_running(self) -> Bool { @game.lot() is not none }

pub fn App.beat(edit self) {
  @beats += 1
  match @game.phase {
    :rolling_in(_) => if @beats >= beats_to_roll_in { @advance() }
    :bidding(_) => {
      @apply_move_then_bid(:tick)
      @beats = 0
    }
    :settled(_) => if @beats >= beats_after_sale { @advance() }
    :morning | :evening(_) | :week_over | :season_over => {}
  }
}

pub fn App.advance(edit self) {
  if @game.phase is not :rolling_in(_) { @notice = none }
  @apply_move_then_bid(:advance)
  @beats = 0
}

// A cart is bought only while its price falls, when `beats` is already 0.
pub fn App.buy(edit self) {
  if @game.phase is :bidding(_) { @apply_move_then_bid(:buy) }
}

// A cart can be let go as it rolls in, and the beats that it has had mustn't shorten the next
// phase.
pub fn App.let_go(edit self) {
  if @game.phase is :settled(_) { return }
  @apply_move_then_bid(:let_go)
  @beats = 0
}
