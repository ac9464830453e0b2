// Who has won the season, and how the florists rank at its end.
import ./game { Game }
import ./market { Buyer, Rival, buyers }
import ./shop { Shop }

// Those in business come first, and then the latest out. Otherwise the fuller till is higher.
fn is_above(shop: Shop, other: Shop) -> Bool {
  if shop.out_in == other.out_in { return shop.till > other.till }
  week = shop.out_in else return true
  other.out_in is some(other_week) and week > other_week
}

// First place is 1. Florists who tie share a place.
pub fn place(game: Game, buyer: Buyer) -> Int {
  1 + buyers.count(other => is_above(game.shop(other), game.shop(buyer)))
}

// A tie isn't a win, so the player is listed below any rival that shares their place.
pub fn ranking(game: Game) -> List<Buyer> {
  buyers.sorted_by(buyer => (place(game, buyer), buyer is :you))
}

pub fn has_won_season(game: Game) -> Bool {
  claim result
    == (game.player.out_in is none and every who: Rival {
      game.rivals[Int(who)].out_in is not none or game.rivals[Int(who)].till < game.player.till
    })

  game.player.is_in_business()
    and Rival.all.all(who => is_above(game.player, game.shop(:rival(who))))
}
