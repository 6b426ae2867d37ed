// What a whole plan comes to.
import ./fruit { Basket }
import ./reading { Forecast }
import ./score { Stars }
import ./sight { Sight }
import ./verdict { Walk, narrowed }

pub type Outcome = lacks(Basket) | fills(Stars)

// `forecast` is never a sure no, since that would have blocked the plan.
pub data Summary { outcome: Outcome, forecast: Forecast }

// Returns none for a plan that's empty or blocked.
pub fn sum_up(sight: Sight, walk: Walk) -> Summary? {
  if walk.verdicts.is_empty() or walk.verdicts.any(verdict => verdict.is_blocked()) { return none }

  needed = walk.verdicts.count(verdict => verdict.can_go_ahead())
  hold = walk.cargos[needed].hold
  outcome: Outcome = if hold.covers(sight.list) {
    :fills(score.stars_for(sight, sight.offers_today().size + needed))
  } else {
    :lacks(sight.list.without(hold))
  }

  is_sure = walk.verdicts[..needed].all(verdict => verdict is :weighed(:sure_yes, _))
  Summary { outcome, forecast: if is_sure { :sure_yes } else { :open(percent(walk, needed)) } }
}

// Each of a trader's steps starts from the chart that their last one left, so their shares multiply
// to what's left at the end, over what they began with. Five whole charts multiply to 72 bits.
fn percent(walk: Walk, needed: Int) -> Int {
  var willing: i128 = 1, total: i128 = 1
  for trader, chart in walk.charts {
    willing *= narrowed(chart, trader, walk.offers[..needed]).possible.size
    total *= chart.possible.size
  }

  Int((200 * willing + total) / (2 * total)).clamp(1, 99)
}
