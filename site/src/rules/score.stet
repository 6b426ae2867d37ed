// Each offer moves the sun, and the time at which the list is filled decides the stars.
import ./sight { Sight }

pub type Stars = Int where 0 <= it <= 3
pub type Hour = dawn | morning | afternoon | dusk | night

// The number of offers that fit into the morning. It grows faster than the number of traders, since
// there are more pairs of them to try.
pub fn noon(sight: Sight) -> Int {
  traders = sight.cargo.stocks.size
  (traders + 1) * (traders + 2)
}

pub fn sunset(sight: Sight) -> Int { 2 * noon(sight) }

pub fn daylight_used(sight: Sight) -> F64 { F64(sight.offers_today().size) / F64(sunset(sight)) }

pub fn hour(sight: Sight) -> Hour {
  used = daylight_used(sight)
  if used < 0.1 { return :dawn }
  if used <= 0.5 { return :morning }
  if used < 0.8 { return :afternoon }
  if used <= 1.0 { :dusk } else { :night }
}

// The stars for filling the list with this many offers today.
pub fn stars_for(sight: Sight, offers: Int) -> Stars {
  if sight.day > 1 or offers > sunset(sight) { return 1 }
  if offers > noon(sight) { 2 } else { 3 }
}

pub fn stars_earned(sight: Sight) -> Stars {
  claim (result > 0) == sight.cargo.hold.covers(sight.list)

  spec offers = sight.log.count(entry => entry.day == sight.day)
  spec is_first_day_win = sight.stage == :filled and sight.day <= 1
  claim (result == 3) == (is_first_day_win and offers <= noon(sight))
  claim (result >= 2) == (is_first_day_win and offers <= 2 * noon(sight))

  if sight.stage == :filled { stars_for(sight, sight.offers_today().size) } else { 0 }
}
