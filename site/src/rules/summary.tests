import big
import ./boats { Offer }
import ./builder
import ./fruit { Count, Fruit }
import ./helpers { Try, buy, offer, one_of, sell, small_market }
import ./values { Swap, Values }
import ./verdict { Verdict }
import ./visit { Move, Visit }

fn summary_after(moves: [Move], offers: [Offer]) -> Summary? {
  sight = Visit.replay(small_market(), moves).sight()
  sum_up(Walk(sight, offers))
}

test "a plan that's empty or blocked has no summary" {
  expect summary_after([], []) is none and summary_after([], [buy, buy]) is none
}

test "a plan says what the list would lack, and its steps that aren't needed count for nothing" {
  expect summary_after([], [buy])
    == Summary { outcome: :lacks(Basket.of(:coconut, 10)), forecast: :open(25) }
  expect summary_after([], [buy, sell, offer(0, 9, :pineapple, 9, :mango)])
    == Summary { outcome: :fills(3), forecast: :open(6) }
}

test "a half is rounded up, and a doubt is never rounded away" {
  // A mango is worth 1 to 6 in half of the chart, and 1 to 3 in a quarter.
  eighth = [offer(0, 1, :pineapple, 1, :mango), offer(1, 1, :pineapple, 2, :coconut)]
  expect summary_after([], eighth)?.forecast == Forecast.open(13)

  long_shot = [offer(0, 1, :pineapple, 6, :mango), offer(1, 1, :mango, 12, :coconut)]
  expect summary_after([], long_shot)?.forecast == Forecast.open(1)

  // Only a mango of 1, a lime of 1 and a coconut of 12 say no to this, which is one in 1,728.
  nearly = Swap { give: Basket { counts: [1, 4, 0, 1, 0] }, get: Basket.of(:coconut, 1) }
  var sight = Visit(small_market()).sight()
  sight.cargo.hold = nearly.give
  expect sum_up(Walk(sight, [Offer { to: 1, swap: nearly }]))?.forecast == Forecast.open(99)
}

// This can be one piece more than there is, so that some steps are short.
fn some_of(supply: Basket, kind: u8, count: u8) -> Basket {
  fruit = one_of(supply, kind)
  Basket.of(fruit, 1 + Int(count) % (supply.count(fruit) + 1))
}

fn picked(pick: Try, hold: Basket, stocks: [Basket]) -> Offer {
  to = Int(pick.to) % stocks.size
  give = some_of(hold, pick.give, pick.given)
  Offer { to, swap: Swap { give, get: some_of(stocks[to], pick.get, pick.gotten) } }
}

fn rounded(top: big.Integer, bottom: big.Integer) -> Forecast {
  if top.is_zero() { return :sure_no }
  if top == bottom { return :sure_yes }
  percent = top.mul_int(100).div_rounded(bottom, :half_up)?.to_int() else panic("an empty chart")
  :open(percent.clamp(1, 99))
}

type Stop = none_yet | blocked | full

// README.md's rules for plans, followed a step at a time.
type Model {
  list: Basket,
  hold: Basket,
  stocks: List<Basket>,
  charts: List<List<Values>>,
  stop: Stop = :none_yet,
  needed: Int = 0,
  top: big.Integer = big.Integer.from_int(1),
  bottom: big.Integer = big.Integer.from_int(1),
}

fn Model.step(edit self, step: Offer) -> Verdict {
  if @stop == :blocked { return :unjudged }
  if @stop == :full { return :not_needed }

  (give, get) = (step.swap.give, step.swap.get)
  (yours, theirs) = (give.without(@hold), get.without(@stocks[step.to]))
  if not yours.is_empty() or not theirs.is_empty() {
    @stop = :blocked
    return :short(yours: yours, theirs: theirs)
  }

  before = big.Integer.from_int(@charts[step.to].size)
  @charts[step.to].retain(values => values.worth(give) >= values.worth(get))
  after = big.Integer.from_int(@charts[step.to].size)
  @top = @top.mul(after)
  @bottom = @bottom.mul(before)
  @hold = @hold.plus(get).without(give)
  @stocks[step.to] = @stocks[step.to].plus(give).without(get)
  @needed += 1
  if after.is_zero() { @stop = :blocked } else if @hold.covers(@list) { @stop = :full }
  :weighed(forecast: rounded(after, before), hold: @hold)
}

type Picks = List<Try> where it.size <= 12
type Few = List<Try> where it.size <= 3

test "verdicts and summaries agree with a plain model" (shape: u8, real: Few, planned: Picks) {
  set_time_limit(120s)
  market = builder.build(1 + Int(shape) % 12)
  moves = real.map(pick => {
    Move.offer(picked(pick, market.opening.hold, market.opening.cargo().stocks))
  })

  sight = Visit.replay(market, moves).sight()
  if sight.stage != :haggling { return }
  var model = Model {
    list: sight.list,
    hold: sight.cargo.hold,
    stocks: sight.cargo.stocks,
    charts: List.filled_by(market.route.size, trader => sight.chart_of(trader).possible),
  }

  // Half of the plans begin with the route, so that some fill the list.
  var offers = if shape >= 128 { market.route } else { List<Offer>() }
  var verdicts = offers.map(step => model.step(step))
  for pick in planned {
    step = picked(pick, model.hold, model.stocks)
    offers.push(step)
    verdicts.push(model.step(step))
  }

  walk = Walk(sight, offers)
  expect walk.verdicts == verdicts

  // So no step that's picked from these boats is too large to be read back.
  expect walk.cargos.all(cargo => cargo.all_fruit() == sight.opening.all_fruit())
  if offers.is_empty() or model.stop == :blocked {
    expect sum_up(walk) is none
  } else {
    stars = score.stars_for(sight, sight.log.size + model.needed)
    expect sum_up(walk) == Summary {
      outcome: if model.stop == :full {
        :fills(stars)
      } else {
        :lacks(sight.list.without(model.hold))
      },
      forecast: rounded(model.top, model.bottom),
    }
  }
}
