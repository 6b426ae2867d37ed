// What a whole plan comes to.
import ./boats { Offer }
import ./fruit { Basket, Fruit }
import ./reading { Forecast }
import ./score { Stars }
import ./verdict { Walk }

pub type Outcome = lacks(Basket) | fills(Stars)

// `forecast` is never a sure no, since that would have blocked the plan.
pub data Summary { outcome: Outcome, forecast: Forecast }

// Returns none for a plan that's empty or blocked.
pub fn sum_up(walk: Walk) -> Summary? {
  claim (result is none)
    == (walk.offers.is_empty()
      or any verdict in walk.verdicts { verdict is :short(_, _) | :weighed(:sure_no, _) })

  claim if result is some(summary) {
    any needed in 0..=walk.offers.size { is_summary(summary, walk, needed) }
  }

  if walk.verdicts.is_empty() or walk.verdicts.any(verdict => verdict.is_blocked()) { return none }

  (sight, needed) = (walk.sight, walk.going(walk.offers.size))
  hold = walk.cargos[needed].hold
  outcome: Outcome = if hold.covers(sight.list) {
    :fills(score.stars_for(sight, sight.offers_today().size + needed))
  } else {
    :lacks(sight.list.without(hold))
  }

  is_sure = walk.verdicts[..needed].all(verdict => verdict is :weighed(:sure_yes, _))
  summary = Summary {
    outcome,
    forecast: if is_sure { :sure_yes } else { :open(percent(walk, needed)) },
  }

  prove is_summary(summary, walk, needed)
  summary
}

// The rules for a summary, if just the first `needed` steps are needed.
pub spec fn is_summary(summary: Summary, walk: Walk, needed: Int) -> Bool {
  if not (0 <= needed <= walk.offers.size) { return false }
  (sight, hold) = (walk.sight, walk.cargos[needed].hold)
  is_sure = every at in 0..needed { walk.verdicts[at] is :weighed(:sure_yes, _) }
  offers = sight.log.count(entry => entry.day == sight.day) + needed
  (every at in 0..walk.offers.size { (walk.verdicts[at] == :not_needed) == (at >= needed) })
    and (match summary.outcome {
      :fills(stars) => hold.covers(sight.list)
        and stars >= 1
        and (stars == 3) == (sight.day <= 1 and offers <= score.noon(sight))
        and (stars >= 2) == (sight.day <= 1 and offers <= 2 * score.noon(sight))
      :lacks(missing) => not hold.covers(sight.list)
        and needed == walk.offers.size
        and every fruit: Fruit {
          missing.count(fruit) == max(sight.list.count(fruit) - hold.count(fruit), 0)
        }
    })
    and (match summary.forecast {
      :sure_yes => is_sure
      :sure_no => false
      :open(percent) => not is_sure
        and is_rounded(
          percent,
          combinations(walk, walk.offers[..needed], walk.charts.size),
          combinations(walk, [], walk.charts.size),
        )
    })
}

// Counts the ways to give values to the first `traders` traders so that they accept these offers.
spec fn combinations(walk: Walk, offers: [Offer], traders: Int) -> Int {
  if not (0 < traders <= walk.charts.size) { return 1 }
  last = traders - 1
  combinations(walk, offers, last) * walk.charts[last].accepting(last, offers).size
}

// Halves go up, and 1 and 99 stand for all that's beyond them.
spec fn is_rounded(percent: Int, part: Int, whole: Int) -> Bool {
  1 <= percent <= 99
    and (percent == 1 or (2 * percent - 1) * whole <= 200 * part)
    and (percent == 99 or 200 * part < (2 * percent + 1) * whole)
}

// Each of a trader's steps starts from the chart that their last one left, so their shares multiply
// to what's left at the end, over what they began with. Five whole charts multiply to 72 bits.
fn percent(walk: Walk, needed: Int) -> Int {
  claim is_rounded(
    result,
    combinations(walk, walk.offers[..needed], walk.charts.size),
    combinations(walk, [], walk.charts.size),
  )

  offers = walk.offers[..needed]
  var willing: i128 = 1, total: i128 = 1
  for trader, chart in walk.charts {
    invariant 0 <= willing == combinations(walk, offers, trader)
    invariant 0 <= total == combinations(walk, [], trader)

    willing *= chart.supposing(trader, offers).possible.size
    total *= chart.possible.size
  }

  Int((200 * willing + total) / (2 * total)).clamp(1, 99)
}
