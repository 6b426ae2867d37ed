// A market is a puzzle together with its solution.
import ./boats { Boats, Offer, Trader }
import ./fruit { Basket }

// Other files can't build or change one, so there's no way to hold a market that can't be won.
pub type Market {
  internal readonly opening: Boats,
  internal readonly list: Basket,
  internal readonly route: List<Offer>,
}
  claim @opening.hold == Basket { counts: [10, 0, 0, 0, 0] }
  claim not @opening.hold.covers(@list)
  claim fills(@opening, @route, @list)

// Whether these offers would all be accepted, in order, and leave the player with the whole list.
fn fills(opening: Boats, route: [Offer], list: Basket) -> Bool {
  var boats = opening
  for offer in route {
    if not boats.trade(offer) { return false }
  }

  boats.hold.covers(list)
}

pub const starting_hold = Basket.of(:pineapple, 10)

// Returns none unless the list needs some trading, and the route really fills it.
pub fn Market.checked(
  take traders: List<Trader>,
  list: Basket,
  take route: List<Offer>,
) -> Market? {
  opening = Boats { hold: starting_hold, traders }
  if starting_hold.covers(list) or not fills(opening, route, list) { return none }
  Market { opening, list, route }
}
