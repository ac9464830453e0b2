// All that can be done to a game. Nothing else is left to chance once the seed is chosen, so a seed
// and a list of moves give the whole season so far.
import ./game { Game }

pub type Move = advance | tick | buy | let_go | fill(u8)

pub fn make_move(edit game: Game, move: Move) {
  match move {
    :advance => game.advance()
    :tick => game.tick()
    :buy => game.buy()
    :let_go => game.let_go()
    :fill(position) => _ = game.fill(position)
  }
}

pub fn replay(seed: Int, moves: [Move]) -> Game {
  var game = Game.new(seed)
  for move in moves { make_move(edit game, move) }
  game
}
