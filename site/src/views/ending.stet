// Takes the place of the baskets once the day's trading is over.
import widgets/dialog
import ../cast { Person }
import ../open_market
import ../progress
import ../rules/builder { Number, last_number }
import ../rules/receipt { Receipt }
import ../rules/score
import ../rules/sight { Sight, Stage }
import ../rules/visit { Move, Solution }
import ./answer_key { AnswerKey }
import ./pineapples { Pineapples }
import ./receipt_view { ReceiptView }
import ./star_row { StarRow }
import ./tomorrow { tomorrow }

pub view Ending(number: Number, sight: Sight, solution: Solution?, people: List<Person>, on.leave) {
  live receipt = Receipt(sight, solution)

  fn leave(move: Move) {
    progress.record(open_market.bookmark, move)
    on.leave()
  }

  action ask_to_replay() {
    skip if running

    seen = open_market.bookmark
    detail = "This market's stars, chart and plan will be wiped."
    if await dialog.confirm(
      "Play it afresh?",
      detail: detail,
      accept: "Wipe them",
      is_destructive: true,
    ) {
      progress.wipe(seen)
    }
  }

  <section class="panel ending" aria-label="End of the day">
    if sight.stage == :filled {
      <div class="prize"><StarRow stars={score.stars_earned(sight)}/></div>
    }
    <h2 key={sight.stage} tabindex="-1" autofocus>{headline(sight.stage)}</h2>
    <p class="summary">
      match sight.stage {
        :filled if @receipt.costs is some(costs) => <Reckoning
          offers={sight.offers_today().size}
          overpaid={costs.total}
        />
        :stranded => "You've given away so much that no swaps can fill the list now. {tomorrow}"
        else => "{tomorrow}"
      }
    </p>
    if solution is some(revealed) {
      <AnswerKey solution={revealed} people={people} fruits={sight.unknown_fruits()}/>
    }
    <footer>
      if sight.stage == :stranded {
        <button on.click={leave(:give_up)}>"Show the answer"</button>
      }
      if sight.stage == :filled {
        <button on.click={ask_to_replay()}>"Play it afresh"</button>
        <a class="button primary" href="?market={number % last_number + 1}">
          "Row to the next market"
        </a>
      } else {
        <button class="primary" on.click={leave(:next_day)}>"Come back tomorrow"</button>
      }
    </footer>
    <ReceiptView receipt={@receipt} people={people}/>
  </section>
}

table headline(stage: Stage) -> Str {
  :filled   => "The list is full!"
  :stranded => "That was too generous"
  else      => "The traders tell all"
}

view Reckoning(offers: Int, overpaid: Int) {
  "It took you {offers.with_noun("offer", "offers")}, and "
  if overpaid == 0 {
    "you never overpaid."
  } else {
    "you overpaid by " <Pineapples worth={overpaid}/> " in all."
  }
}
