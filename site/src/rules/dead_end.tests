import ./builder { Number }
import ./helpers { fingerprint, offer, two_boats }

test "a small loss isn't a dead end, but a ruinous one is" {
  list = Basket { counts: [5, 0, 10, 0, 0] }
  var boats = two_boats()
  expect boats.trade(offer(0, 1, :pineapple, 1, :mango))
  expect not is_dead_end(boats, list)
  expect boats.trade(offer(0, 5, :pineapple, 1, :mango))
  expect is_dead_end(boats, list)
}

test "paying all ten pineapples for one piece is noticed in the first twelve markets" {
  market = builder.build(each(1..=12))
  first = market.route[0]
  var boats = copy market.opening
  expect boats.trade(offer(first.to, 10, :pineapple, 1, first.swap.get.kinds()[0]))
  expect is_dead_end(boats, market.list)
}

// At each stop on the route, pays every number of pieces that it could for just one piece.
fn blunders(number: Number) -> List<Boats> {
  market = builder.build(number)
  var boats = copy market.opening, found = List<Boats>()
  for stop in market.route {
    (paid, bought) = (stop.swap.give.kinds()[0], stop.swap.get.kinds()[0])
    for given in 1..=boats.hold.count(paid) {
      var after = boats
      if after.trade(offer(stop.to, given, paid, 1, bought)) { found.push(after) }
    }

    expect boats.trade(stop)
  }

  found
}

// The margin is there as well as the verdict, since a search that comes out only a little
// differently here would give another verdict in some game that isn't tried.
fn searches(number: Number) -> List<Text> {
  list = builder.build(number).list
  blunders(number).map(boats => {
    "{is_dead_end(boats, list)} {margin(boats, list, bleakest_prices(boats, list))}"
  })
}

// Offers after a dead end are ignored, so finding one sooner or later changes a saved game's chart.
test "the search finds what it always has, in every market" {
  set_time_limit(120s)
  found = List.filled_by(builder.last_number, i => searches(i + 1).join(", "))
  expect fingerprint(found[..12]) == "4797c8402049"
  expect fingerprint(found) == "d4221511170a"
}
