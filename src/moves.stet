// All that can be done to a game. Nothing else is left to chance once the seed is chosen, so a seed
// and a list of moves give the whole season so far.
import ./game { Game }

// `fill` has the order's position among those that are still open, and not its number.
pub type Move = advance | tick | buy | let_go | fill(u8)

pub fn after_move(take game: Game, move: Move) -> Game {
  claim result.seed == (old game).seed

  match move {
    :advance => game.advance()
    :tick => game.tick()
    :buy => game.buy()
    :let_go => game.let_go()
    :fill(position) => _ = game.fill(position)
  }

  game
}

// A proof reads these as none if the call would panic.
fn known_start(seed: Int) -> Game? { Game.new(seed) }
fn known_after(game: Game, move: Move) -> Game? { after_move(game, move) }

// The game that these moves lead to.
pub spec fn played(seed: Int, moves: [Move]) -> Game? {
  last = moves.last() else return known_start(seed)
  known_after(try played(seed, moves[..moves.size - 1]), last)
}

pub fn replay(seed: Int, moves: [Move]) -> Game {
  claim identical(played(seed, moves), some(result)) and result.seed == seed

  var game = Game.new(seed)
  for done, move in moves {
    invariant identical(played(seed, moves[..done]), some(game)) and game.seed == seed

    game = after_move(game, move)
  }

  game
}
