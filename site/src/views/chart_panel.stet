// What the player has learned, and the answers that it came from.
import widgets/tabs
import ../cast { Person }
import ../rules/chart { Answer, Chart }
import ../rules/values { Swap }
import ../rules/sight { Sight }
import ../rules/visit { Solution }
import ./basket_view { SwapLine }
import ./comparison { Comparison }
import ./value_chart { ValueChart }

type Scope = one_trader | everyone

pub view ChartPanel(
  sight: Sight,
  solution: Solution?,
  people: List<Person>,
  charts: List<Chart>,
  chosen: Int,
  supposed: Chart?,
  weighed: Swap?,
) {
  var scope = Scope.one_trader

  live fruits = sight.unknown_fruits()
  live truth = solution?.values[chosen]
  live is_supposing = supposed is some(chart) and chart.possible.size < charts[chosen].possible.size

  <section class="panel chart" aria-label="Chart">
    <header>
      <h2>"Value chart"</h2>
      <tabs.Tabs
        id="scope"
        aria-label="Whose values"
        items={Scope.all}
        selected={@scope}
        on.select={@scope = value}
      >
        view label(tab) {
          if tab == :everyone { "Everyone" } else { {people[chosen].title} }
        }
      </tabs.Tabs>
    </header>
    <tabs.Panel id="scope" class="sheet-of-values">
      if @scope == :everyone {
        <Comparison charts={charts} people={people} fruits={@fruits}/>
        <p class="legend">"Buy a fruit where it's low, and sell it where it's high."</p>
      } else {
        <ValueChart
          chart={charts[chosen]}
          supposed={supposed}
          fruits={@fruits}
          weighed={weighed}
          truth={@truth}
        />
        <Legend
          is_weighing={weighed is not none}
          is_supposing={@is_supposing}
          is_revealed={@truth is not none}
        />
        <Answers person={people[chosen]} answers={sight.answers_from(chosen)}/>
      }
    </tabs.Panel>
  </section>
}

view Legend(is_weighing: Bool, is_supposing: Bool, is_revealed: Bool) {
  <p class="legend">
    if is_weighing {
      <span><i class="yes"></i>"would say yes"</span>
      <span><i class="no"></i>"would say no"</span>
    } else {
      <span><i></i>"still possible"</span>
    }
    if is_supposing {
      <span><i class="faded"></i>"would refuse an earlier step"</span>
    }
    <span>"× ruled out"</span>
    if is_revealed { <span><i class="truth"></i>"real value"</span> }
  </p>
}

view Answers(person: Person, answers: List<Answer>) {
  <h3>"{person.title}'s answers"</h3>
  if answers.is_empty() {
    <p class="none-yet">"None yet. Each one crosses off the values that it contradicts."</p>
  } else {
    <ul class="answers" tabindex="0" aria-label="Answers, newest first">
      for i, answer in answers.reversed() key answers.size - i {
        <li class.agreed={answer.is_yes}>
          <b>
            if answer.is_yes { "Yes" } else { "No" }
          </b>
          <SwapLine swap={answer.swap}/>
        </li>
      }
    </ul>
  }
}
