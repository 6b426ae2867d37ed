// A note that walks a newcomer through the first market. It only goes by what the player can see.
import ../rules/sight { Sight }

pub view Coach(sight: Sight) { <p class="coach">{advice(sight)}</p> }

fn advice(sight: Sight) -> Text {
  latest = sight.offers_today().last()
    else return "Each trader has a secret value for every fruit, and takes any swap that leaves them no worse off. Start greedy: offer Mali 1 pineapple for 3 limes."

  if not latest.is_yes {
    return "A no costs no fruit, and the chart crosses off whatever it rules out. Ask for a little less, or click another boat."
  }

  if sight.offers_today().count(entry => entry.is_yes) < 3 {
    return "A yes is final, even if you overpaid. Pineapples alone won't buy the list, so see whether another trader prizes what you just got."
  }

  "Once the chart shows where a fruit is cheap and where it's prized, trade it by the basketful."
}
