// What the player has learned, and the answers that it came from.
import ../cast { Person }
import ../rules/chart { Answer, Chart }
import ../rules/values { Swap }
import ../rules/visit { Visit }
import ./basket_view { SwapLine }
import ./value_chart { ValueChart }

pub view ChartPanel(
  visit: Visit,
  people: List<Person>,
  charts: List<Chart>,
  chosen: Int,
  weighed: Swap?,
) {
  live fruits = visit.market.fruits().filter(fruit => fruit != :pineapple)

  <section class="panel chart" aria-label="Chart">
    <h2>"Worth to {people[chosen].title}"</h2>
    <ValueChart chart={charts[chosen]} fruits={@fruits} weighed={weighed}/>
    <Legend is_weighing={weighed is not none}/>
    <Answers person={people[chosen]} answers={visit.answers_from(chosen)}/>
  </section>
}

view Legend(is_weighing: Bool) {
  <p class="legend">
    if is_weighing {
      <span><i class="yes"></i>"would say yes"</span>
      <span><i class="no"></i>"would say no"</span>
    } else {
      <span><i></i>"still possible"</span>
    }
    <span>"× ruled out"</span>
  </p>
}

view Answers(person: Person, answers: List<Answer>) {
  <h3>"{person.title}'s answers"</h3>
  if answers.is_empty() {
    <p class="none-yet">"None yet. Each one crosses off the values that it contradicts."</p>
  } else {
    <ul class="answers" tabindex="0" aria-label="Answers, newest first">
      for i, answer in answers.reversed() key answers.size - i {
        <li class.agreed={answer.is_yes}>
          <b>
            if answer.is_yes { "Yes" } else { "No" }
          </b>
          <SwapLine swap={answer.swap}/>
        </li>
      }
    </ul>
  }
}
