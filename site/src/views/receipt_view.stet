// Today's trades, and what they cost.
import ../cast { Person }
import ../rules/receipt { Receipt }
import ./basket_view { SwapLine }
import ./pineapples { Pineapples }

pub view ReceiptView(receipt: Receipt, people: List<Person>) {
  <section class="receipt" aria-label="Receipt">
    <h3>"Today's receipt"</h3>
    if receipt.trades.is_empty() {
      <p>"You made no trades today."</p>
    } else {
      <ol>
        for i, trade in receipt.trades key i {
          is_costliest = receipt.costs?.costliest == i
          <li class.costliest={is_costliest}>
            <b>"{i + 1}. {people[trade.to].title}"</b>
            <SwapLine swap={trade.swap}/>
            if receipt.costs is some(costs) {
              <span class="cost">
                if costs.overpaid[i] == 0 {
                  "even"
                } else {
                  "overpaid " <Pineapples worth={costs.overpaid[i]}/>
                }
              </span>
            }
            if is_costliest { <strong>"Your costliest trade"</strong> }
          </li>
        }
      </ol>
      if receipt.costs is some(costs) {
        <p class="foot in-all">
          if costs.total == 0 {
            "In all, you overpaid nothing."
          } else {
            "In all, you overpaid " <Pineapples worth={costs.total}/> "."
          }
        </p>
      } else {
        <p class="foot">
          "What you overpaid would give the traders' values away. “Show the answer” fills it in."
        </p>
      }
    }
  </section>
}
