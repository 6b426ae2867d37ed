// What was hidden, for a player who has won or given up.
import ../art/fruit_art { FruitIcon }
import ../cast { Person }
import ../rules/fruit { Fruit }
import ../rules/values { pineapple_value }
import ../rules/visit { Solution }
import ./basket_view { SwapLine }
import ./fraction { Fraction }

pub view AnswerKey(solution: Solution, people: List<Person>, fruits: List<Fruit>) {
  <div class="answer-key">
    <div>
      <h3>"So what's a pineapple worth?"</h3>
      <ul class="rates">
        for i, person in people key i {
          values = solution.values[i]
          <li>
            <b>"To {person.title}"</b>
            for fruit in fruits {
              <div class="rate">
                <strong><Fraction top={pineapple_value} bottom={values.of(fruit)}/></strong>
                <span role="img" aria-label={fruit.many}><FruitIcon fruit={fruit}/></span>
              </div>
            }
          </li>
        }
      </ul>
    </div>
    <div>
      <h3>"One way to fill the list"</h3>
      <ol class="route">
        for step, offer in solution.route key step {
          <li><b>"{step + 1}. {people[offer.to].title}"</b> <SwapLine swap={offer.swap}/></li>
        }
      </ol>
    </div>
  </div>
}
