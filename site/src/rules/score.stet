// Each offer moves the sun, and the time at which the list is filled decides the stars.
import ./visit { Solution, Visit }

pub type Stars = Int where 0 <= it <= 3
pub type Hour = dawn | morning | afternoon | dusk | night

// The number of offers that fit into the morning. It grows faster than the number of traders, since
// there are more pairs of them to try.
pub fn noon(visit: Visit) -> Int {
  traders = visit.boats.traders.size
  (traders + 1) * (traders + 2)
}

pub fn sunset(visit: Visit) -> Int { 2 * noon(visit) }

pub fn daylight_used(visit: Visit) -> F64 { F64(visit.offers_today().size) / F64(sunset(visit)) }

pub fn hour(visit: Visit) -> Hour {
  used = daylight_used(visit)
  if used < 0.1 { return :dawn }
  if used <= 0.5 { return :morning }
  if used < 0.8 { return :afternoon }
  if used <= 1.0 { :dusk } else { :night }
}

// The stars for filling the list with this many offers today.
pub fn stars_for(visit: Visit, offers: Int) -> Stars {
  if visit.day > 1 or offers > sunset(visit) { return 1 }
  if offers > noon(visit) { 2 } else { 3 }
}

pub fn stars_earned(visit: Visit) -> Stars {
  claim (result > 0) == visit.boats.hold.covers(visit.market.list)

  if visit.stage == :filled { stars_for(visit, visit.offers_today().size) } else { 0 }
}

// Adds up what the traders have gained today, each by their own values.
pub fn overpaid(visit: Visit, solution: Solution) -> Int {
  visit.offers_today().filter(entry => entry.is_yes).sum(entry => {
    values = solution.values[entry.offer.to]
    values.worth(entry.offer.swap.give) - values.worth(entry.offer.swap.get)
  })
}
