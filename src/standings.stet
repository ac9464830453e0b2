// Who has won the season, and how the florists rank at its end.
import ./game { Game }
import ./market { Buyer, Rival, buyers }
import ./shop { Shop }

fn is_above(shop: Shop, other: Shop) -> Bool { shop.till > other.till }

// First place is 1. Florists who tie share a place.
pub fn place(game: Game, buyer: Buyer) -> Int {
  1 + buyers.count(other => is_above(game.shop(other), game.shop(buyer)))
}

// A tie isn't a win, so the player is listed below any rival that shares their place.
pub fn ranking(game: Game) -> List<Buyer> {
  buyers.sorted_by(buyer => (place(game, buyer), buyer is :you))
}

pub fn has_won_season(game: Game) -> Bool {
  claim result == every who: Rival { game.rivals[Int(who)].till < game.player.till }

  Rival.all.all(who => is_above(game.player, game.shop(:rival(who))))
}
