// How much of the day has gone, and how many stars are still to be had.
import ../rules/score
import ../rules/sight { Sight }
import ./star_row { StarRow }

pub view DayClock(sight: Sight) {
  live made = sight.offers_today().size

  <div class="clock">
    <h3>"Day {sight.day} · {@made.with_noun("offer", "offers")}"</h3>
    if sight.stage == :haggling {
      <StarRow stars={score.stars_for(sight, @made + 1)}/>
      <p>{deadline(sight, @made)}</p>
    }
  </div>
}

fn deadline(sight: Sight, made: Int) -> Text {
  if sight.day > 1 { return "You've been here before, so take your time." }
  match score.stars_for(sight, made + 1) {
    3 => "Finish by noon, {offers_off(score.noon(sight) - made)}."
    2 => "Finish by sunset, {offers_off(score.sunset(sight) - made)}."
    else => "The traders stay all night, so take your time."
  }
}

fn offers_off(count: Int) -> Text { "{count.with_noun("offer", "offers")} from now" }
