// Judges each step of a plan, as if the earlier ones had been accepted. Like the chart, this is
// never given a trader's real values.
import ./boats { Cargo, Offer }
import ./chart { Chart, has_no_repeats }
import ./draft
import ./fruit { Basket, Fruit }
import ./reading { Forecast }
import ./sight { Sight }
import ./values { Swap, Values }

// `hold` is what the player's boat would have after a yes. A step that's `short` has the pieces
// that each boat would lack, and one that's `unjudged` comes after a blocked one.
pub type Verdict =
  | weighed(forecast: Forecast, hold: Basket)
  | short(yours: Basket, theirs: Basket)
  | unjudged
  | not_needed

pub fn Verdict.is_blocked(self) -> Bool { self is :short(_, _) | :weighed(:sure_no, _) }

pub fn Verdict.can_go_ahead(self) -> Bool { self is :weighed(:sure_yes | :open(_), _) }

// What a step with one trader starts from. `set_aside` is its verdict, if earlier steps settle
// that.
pub data Setting { cargo: Cargo, chart: Chart, set_aside: Verdict? }

pub fn Setting.verdict(self, offer: Offer) -> Verdict {
  if @set_aside is some(verdict) { return verdict }
  (swap, hold, stock) = (offer.swap, @cargo.hold, @cargo.stocks[offer.to])
  if not (hold.covers(swap.give) and stock.covers(swap.get)) {
    return :short(yours: swap.give.without(hold), theirs: swap.get.without(stock))
  }

  :weighed(forecast: reading.forecast(@chart, swap), hold: hold.without(swap.give).plus(swap.get))
}

// A plan that's been gone through. `cargos` has the boats before each step, and after the last.
pub type Walk {
  pub readonly sight: Sight,
  pub readonly charts: List<Chart>,
  pub readonly offers: List<Offer>,
  pub readonly cargos: List<Cargo>,
  pub readonly verdicts: List<Verdict>,
}
  // Whatever is planned, the charts are the real ones.
  claim @charts.size == @sight.cargo.stocks.size
  claim every trader in 0..@charts.size { is_chart_of(@sight, trader, @charts[trader]) }
  claim @verdicts.size == @offers.size and @cargos.size == @offers.size + 1
  claim @cargos[0] == @sight.cargo and every cargo in @cargos { cargo.stocks.size == @charts.size }
  claim every offer in @offers { 0 <= offer.to < @charts.size }
  claim every at in 0..@offers.size {
    is_verdict(
      @verdicts[at],
      @offers[at],
      @cargos[at],
      @sight.list,
      @verdicts[..at],
      @charts[@offers[at].to].accepting(@offers[at].to, @offers[..at]),
    )
  }
  claim every at in 0..@offers.size {
    if @verdicts[at] is :weighed(_, hold) {
      is_moved(@cargos[at], @offers[at], @cargos[at + 1]) and hold == @cargos[at + 1].hold
    }
  }

spec fn is_chart_of(sight: Sight, trader: Int, chart: Chart) -> Bool {
  has_no_repeats(chart.possible) and every values: Values {
    chart.possible.has(values) == every entry in sight.log {
      entry.offer.to != trader or values.accepts(entry.offer.swap) == entry.is_yes
    }
  }
}

// The rules for judging a step. `left` is its trader's chart, narrowed by their earlier steps.
spec fn is_verdict(
  verdict: Verdict,
  offer: Offer,
  cargo: Cargo,
  list: Basket,
  earlier: [Verdict],
  left: [Values],
) -> Bool {
  stock = cargo.stocks.get(offer.to) else return false
  is_after_block = any other in earlier { other is :short(_, _) | :weighed(:sure_no, _) }
  is_reached = not cargo.hold.covers(list)
    and every other in earlier { other is :weighed(:sure_yes | :open(_), _) }
  has_fruit = cargo.hold.covers(offer.swap.give) and stock.covers(offer.swap.get)
  match verdict {
    :unjudged => is_after_block
    :not_needed => not is_after_block and not is_reached
    :short(yours, theirs) => is_reached and not has_fruit and every fruit: Fruit {
      yours.count(fruit) == max(offer.swap.give.count(fruit) - cargo.hold.count(fruit), 0)
        and theirs.count(fruit) == max(offer.swap.get.count(fruit) - stock.count(fruit), 0)
    }
    :weighed(forecast, _) => is_reached and has_fruit and is_outlook(forecast, offer.swap, left)
  }
}

spec fn is_outlook(forecast: Forecast, swap: Swap, left: [Values]) -> Bool {
  yeses = left.count(values => values.accepts(swap))
  match forecast {
    :sure_no => every values in left { not values.accepts(swap) }
    :sure_yes => left.size > 0 and every values in left { values.accepts(swap) }
    :open(percent) => 0 < yeses < left.size
      and 1 <= percent <= 99
      and (percent - 1) * left.size < 100 * yeses < (percent + 1) * left.size
  }
}

// Says that the two baskets have changed boats, and that no other fruit has.
pub spec fn is_moved(before: Cargo, offer: Offer, after: Cargo) -> Bool {
  after.stocks.size == before.stocks.size
    and 0 <= offer.to < before.stocks.size
    and (every i in 0..before.stocks.size { i == offer.to or after.stocks[i] == before.stocks[i] })
    and (every fruit: Fruit {
      gain = offer.swap.get.count(fruit) - offer.swap.give.count(fruit)
      after.hold.count(fruit) == before.hold.count(fruit) + gain
        and after.stocks[offer.to].count(fruit) == before.stocks[offer.to].count(fruit) - gain
    })
}

pub fn Walk.new(sight: Sight, offers: [Offer]) -> Walk {
  claim result.sight == sight and result.offers == offers

  var walk = Walk {
    sight,
    charts: List.filled_by(sight.cargo.stocks.size, trader => sight.chart_of(trader)),
    offers: [],
    cargos: [sight.cargo],
    verdicts: [],
  }

  for offer in offers { walk.add(offer) }
  walk
}

fn Walk.add(edit self, offer: Offer) {
  claim @sight == old @sight and @offers == old @offers + [offer]

  at = @offers.size
  verdict = @setting(at, offer.to).verdict(offer)
  @cargos.push(swapped(@cargos[at], offer))
  @offers.push(offer)
  @verdicts.push(verdict)
}

// How many of the first `at` steps can go ahead, before one that can't.
pub fn Walk.going(self, at: Int) -> Int {
  @verdicts[..at].find_where(verdict => not verdict.can_go_ahead()) else at
}

// The setting for a step with this trader, if it came after the first `at` steps.
pub fn Walk.setting(self, at: Int, trader: Int) -> Setting {
  going = @going(at)
  set_aside: Verdict? = if @verdicts[..at].any(verdict => verdict.is_blocked()) {
    :unjudged
  } else if going < at or @cargos[at].hold.covers(@sight.list) {
    :not_needed
  } else {
    none
  }

  Setting {
    cargo: @cargos[at],
    chart: @charts[trader].supposing(trader, @offers[..going]),
    set_aside,
  }
}

// Steps can still be picked after one that's short, which moves only the fruit that's there.
fn swapped(cargo: Cargo, offer: Offer) -> Cargo {
  claim result.stocks.size == cargo.stocks.size and 0 <= offer.to < cargo.stocks.size
  claim if cargo.hold.covers(offer.swap.give) and cargo.stocks[offer.to].covers(offer.swap.get) {
    is_moved(cargo, offer, result)
  }

  stock = cargo.stocks[offer.to]
  swap = draft.within(offer.swap, cargo.hold, stock)
  var stocks = cargo.stocks
  stocks[offer.to] = stock.without(swap.get).plus(swap.give)
  Cargo { hold: cargo.hold.without(swap.give).plus(swap.get), stocks }
}
