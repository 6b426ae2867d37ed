// What a plan and its steps come to, in words. These show in the plan, and by the baskets.
import ../cast { Person }
import ../rules/fruit { Basket }
import ../rules/summary { Summary }
import ../rules/verdict { Verdict }
import ./star_row { StarRow }

// What a plan comes to, unless it's empty.
pub view SummaryLine(summary: Summary?, verdicts: List<Verdict>) {
  if summary is some(unblocked) {
    <OddsAndOutcome summary={unblocked}/>
  } else if verdicts.find_where(verdict => verdict.is_blocked()) is some(at) {
    <b class="no">"Blocked at step {at + 1}."</b>
  }
}

view OddsAndOutcome(summary: Summary) {
  <span class="odds">
    if summary.forecast is :open(percent) {
      <b>"{percent}%"</b> " of the combinations accept every step."
    } else {
      <b class="yes">"The plan is sure."</b>
    }
  </span>
  " "
  <span class="outcome">
    match summary.outcome {
      :lacks(missing) => "The list would still lack {missing.in_words()}."
      :fills(stars) => {
        "It fills the list. " <StarRow stars={stars}/>
      }
    }
  </span>
}

pub view VerdictLine(verdict: Verdict, person: Person) {
  match verdict {
    :weighed(:sure_yes, _) => <b class="yes">"A sure yes."</b>
    :weighed(:open(percent), _) => {
      <b>"{percent}%"</b> " of the chart says yes."
    }
    :weighed(:sure_no, _) => {
      <b class="no">"Blocked:"</b> " a sure no from {person.title}."
    }
    :short(yours, theirs) => {
      <b class="no">"Blocked:"</b> " {shortage(yours, theirs, person)}."
    }
    :unjudged => "Not judged, as an earlier step is blocked."
    :not_needed => "Not needed, as the list would be full."
  }
}

fn shortage(yours: Basket, theirs: Basket, person: Person) -> Text {
  var parts = List<Text>()
  if not yours.is_empty() { parts.push("your boat lacks {yours.in_words()}") }
  if not theirs.is_empty() {
    parts.push("{person.title}'s boat lacks {theirs.in_words()}")
  }

  parts.join(", and ")
}
