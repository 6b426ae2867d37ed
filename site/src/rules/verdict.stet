// Judges each step of a plan, as if the earlier ones had been accepted. Like the chart, this is
// never given a trader's real values.
import ./boats { Cargo, Offer }
import ./chart { Answer, Chart }
import ./draft
import ./fruit { Basket }
import ./reading { Forecast }
import ./sight { Sight }

// `hold` is what the player's boat would have after a yes. A step that's `short` has the pieces
// that each boat would lack, and one that's `unjudged` comes after a blocked one.
pub type Verdict =
  | weighed(forecast: Forecast, hold: Basket)
  | short(yours: Basket, theirs: Basket)
  | unjudged
  | not_needed

pub fn Verdict.is_blocked(self) -> Bool { self is :short(_, _) | :weighed(:sure_no, _) }

pub fn Verdict.can_go_ahead(self) -> Bool { self is :weighed(:sure_yes | :open(_), _) }

// What a step with one trader starts from. `set_aside` is its verdict, if earlier steps settle
// that.
pub data Setting { cargo: Cargo, chart: Chart, set_aside: Verdict? }

pub fn Setting.verdict(self, offer: Offer) -> Verdict {
  if @set_aside is some(verdict) { return verdict }
  (swap, hold, stock) = (offer.swap, @cargo.hold, @cargo.stocks[offer.to])
  if not (hold.covers(swap.give) and stock.covers(swap.get)) {
    return :short(yours: swap.give.without(hold), theirs: swap.get.without(stock))
  }

  :weighed(forecast: reading.forecast(@chart, swap), hold: hold.without(swap.give).plus(swap.get))
}

// `cargos` has the boats before each step, and after the last. `charts` are the real ones.
pub type Walk {
  pub readonly list: Basket,
  pub readonly charts: List<Chart>,
  pub readonly offers: List<Offer>,
  pub readonly cargos: List<Cargo>,
  pub readonly verdicts: List<Verdict>,
}

pub fn Walk.new(sight: Sight, offers: [Offer]) -> Walk {
  var walk = Walk {
    list: sight.list,
    charts: List.filled_by(sight.cargo.stocks.size, trader => sight.chart_of(trader)),
    offers: [],
    cargos: [sight.cargo],
    verdicts: [],
  }

  for at, offer in offers {
    verdict = walk.setting(at, offer.to).verdict(offer)
    walk.cargos.push(swapped(walk.cargos[at], offer))
    walk.offers.push(offer)
    walk.verdicts.push(verdict)
  }

  walk
}

// The setting for a step with this trader, if it came after the first `at` steps.
pub fn Walk.setting(self, at: Int, trader: Int) -> Setting {
  going = @verdicts[..at].count(verdict => verdict.can_go_ahead())
  set_aside: Verdict? = if @verdicts[..at].any(verdict => verdict.is_blocked()) {
    :unjudged
  } else if @cargos[going].hold.covers(@list) {
    :not_needed
  } else {
    none
  }

  Setting {
    cargo: @cargos[at],
    chart: narrowed(@charts[trader], trader, @offers[..going]),
    set_aside,
  }
}

// A trader's chart, as it would be if they had accepted their share of these offers.
pub fn narrowed(chart: Chart, trader: Int, offers: [Offer]) -> Chart {
  theirs = offers.filter(offer => offer.to == trader)
  chart.after_all(theirs.map(offer => Answer { swap: offer.swap, is_yes: true }))
}

// Steps can still be picked after one that's short, which moves only the fruit that's there.
fn swapped(cargo: Cargo, offer: Offer) -> Cargo {
  stock = cargo.stocks[offer.to]
  swap = draft.within(offer.swap, cargo.hold, stock)
  var stocks = cargo.stocks
  stocks[offer.to] = stock.without(swap.get).plus(swap.give)
  Cargo { hold: cargo.hold.without(swap.give).plus(swap.get), stocks }
}
