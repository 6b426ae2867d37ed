// A plan that's called sure, and fills the list, really does win, with the stars that it showed.
import ./boats { Boats, Cargo, Offer, is_swap, stock_is_worth_more }
import ./dead_end { is_dead_end, is_history, no_way_out }
import ./plan { has_both_baskets }
import ./score { Stars }
import ./sight { Entry }
import ./summary { Summary, is_summary, sum_up }
import ./values { Values }
import ./verdict { Walk }
import ./visit { Visit, follows, no_fair_swap_is_blocked, sight_allows_what_the_rules_do }

// `visits` has the game as it stood when the plan was judged, and then after offering each step.
pub proof fn a_sure_plan_wins(walk: Walk, stars: Stars, visits: [Visit]) {
  require is_carried_out(walk, visits)
  require sum_up(walk) == Summary { outcome: :fills(stars), forecast: :sure_yes }
  claim visits[walk.offers.size].stage == :filled
  claim score.stars_earned(visits[walk.offers.size].sight()) == stars

  shown = Summary { outcome: :fills(stars), forecast: :sure_yes }
  prove every needed in 0..=walk.offers.size {
    if is_summary(shown, walk, needed) {
      visits[walk.offers.size].stage == :filled
        and score.stars_earned(visits[walk.offers.size].sight()) == stars
    }
  } by {
    goes_as_planned(walk, needed, visits, needed)
    stays_won(walk, visits, needed, walk.offers.size)
  }
}

spec fn is_carried_out(walk: Walk, visits: [Visit]) -> Bool {
  visits.size == walk.offers.size + 1
    and visits[0].stage == :haggling
    and visits[0].sight() == walk.sight
    and (every i in 0..visits[0].boats.traders.size {
      can_weigh(visits[0].boats.traders[i].values, walk)
    })
    and every at in 0..walk.offers.size {
      has_both_baskets(walk.offers[at].swap)
        and follows(visits[at], :offer(walk.offers[at]), visits[at + 1])
    }
}

// No basket is so large that its worth overflows.
spec fn can_weigh(values: Values, walk: Walk) -> Bool {
  every at in 0..walk.offers.size { values.accepts(walk.offers[at].swap) returns _ }
}

spec fn is_sure_to_fill(walk: Walk, needed: Int) -> Bool {
  0 <= needed <= walk.offers.size
    and walk.cargos[needed].hold.covers(walk.sight.list)
    and every at in 0..needed { walk.verdicts[at] is :weighed(:sure_yes, _) }
}

// Says that these boats hold what the plan expects at this step, and that their traders have values
// which are on the charts.
spec fn is_on_course(walk: Walk, at: Int, boats: Boats) -> Bool {
  0 <= at <= walk.offers.size
    and boats.hold == walk.cargos[at].hold
    and boats.traders.size == walk.charts.size
    and every i in 0..boats.traders.size {
      boats.traders[i].stock == walk.cargos[at].stocks[i]
        and walk.charts[i].possible.has(boats.traders[i].values)
        and can_weigh(boats.traders[i].values, walk)
        and every earlier in 0..at {
          walk.offers[earlier].to != i or boats.traders[i].values.accepts(walk.offers[earlier].swap)
        }
    }
}

proof fn goes_as_planned(walk: Walk, needed: Int, visits: [Visit], at: Int) {
  require is_carried_out(walk, visits) and is_sure_to_fill(walk, needed) and 0 <= at <= needed

  spec now = visits[at]
  claim is_on_course(walk, at, now.boats) and now.market == visits[0].market
  claim now.stage == (if at == needed { :filled } else { :haggling })
  claim now.day == walk.sight.day
  claim offers_today(now) == offers_today(visits[0]) + at

  if at > 0 {
    goes_as_planned(walk, needed, visits, at - 1)
    is_accepted(walk, at - 1, visits[at - 1].boats)
    no_fair_swap_is_blocked(visits[at - 1], walk.offers[at - 1])
    sight_allows_what_the_rules_do(visits[at - 1])
    counts_as_one(visits[at - 1], walk.offers[at - 1], now)
    keeps_course(walk, at - 1, visits[at - 1].boats, now.boats)
    is_no_dead_end(walk, needed, at, [now.boats], [])
  }
}

spec fn offers_today(visit: Visit) -> Int { visit.log.count(entry => entry.day == visit.day) }

proof fn counts_as_one(before: Visit, offer: Offer, after: Visit) {
  require after.day == before.day
  require after.log == before.log + [Entry { offer, is_yes: true, day: before.day }]
  claim offers_today(after) == offers_today(before) + 1
}

proof fn is_accepted(walk: Walk, at: Int, boats: Boats) {
  require is_on_course(walk, at, boats) and at < walk.offers.size
  require walk.verdicts[at] is :weighed(:sure_yes, _)

  spec offer = walk.offers[at]
  claim boats.allows(offer) and boats.traders[offer.to].values.accepts(offer.swap)
  claim not boats.hold.covers(walk.sight.list)

  prove walk.charts[offer.to].accepting(offer.to, walk.offers[..at])
    .has(boats.traders[offer.to].values)
}

proof fn keeps_course(walk: Walk, at: Int, before: Boats, after: Boats) {
  require is_on_course(walk, at, before) and at < walk.offers.size
  require walk.verdicts[at] is :weighed(:sure_yes, _) and is_swap(before, walk.offers[at], after)
  claim is_on_course(walk, at + 1, after)

  is_accepted(walk, at, before)
}

// The day can't end early, since the rest of the plan is a way out. `states` leads up to this step.
proof fn is_no_dead_end(walk: Walk, needed: Int, at: Int, states: [Boats], partners: [Int]) {
  require is_sure_to_fill(walk, needed) and at <= needed
  require is_history(states, partners) and is_on_course(walk, at, states[partners.size])
  claim not is_dead_end(states[0], walk.sight.list)

  if at == needed {
    if is_dead_end(states[0], walk.sight.list) { no_way_out(states, partners, walk.sight.list) }
  } else {
    (boats, offer) = (states[partners.size], walk.offers[at])
    next = reloaded(boats, offer.to, walk.cargos[at + 1])
    is_accepted(walk, at, boats)
    stock_is_worth_more(boats.traders[offer.to], offer.swap, next.traders[offer.to])
    keeps_course(walk, at, boats, next)
    is_no_dead_end(walk, needed, at + 1, states + [next], partners + [offer.to])
  }
}

// These boats, with the fruit that the cargo gives to the player and to this trader.
spec fn reloaded(boats: Boats, trader: Int, cargo: Cargo) -> Boats {
  var next = boats
  next.hold = cargo.hold
  if 0 <= trader < min(boats.traders.size, cargo.stocks.size) {
    next.traders[trader].stock = cargo.stocks[trader]
  }

  next
}

proof fn stays_won(walk: Walk, visits: [Visit], won: Int, at: Int) {
  require is_carried_out(walk, visits) and 0 <= won <= at <= walk.offers.size
  require visits[won].stage == :filled
  claim visits[at] == visits[won]

  if at > won { stays_won(walk, visits, won, at - 1) }
}
