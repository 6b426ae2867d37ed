// The shopping list, the time of day, and the ways to stop.
import widgets/dialog
import ../open_market
import ../progress
import ../rules/sight { Sight }
import ../rules/visit { Move }
import ./coach { Coach }
import ./day_clock { DayClock }
import ./shopping_list { ShoppingList }
import ./tomorrow { tomorrow }

pub view ErrandPanel(sight: Sight, is_first_market: Bool, on.leave) {
  action ask_first(question: Text, accept: Text, move: Move) {
    skip if running

    seen = open_market.bookmark
    if await dialog.confirm(question, detail: tomorrow, accept: accept, decline: "Keep trading") {
      progress.record(seen, move)
      await on.leave()
    }
  }

  // Its button is never really disabled, since it would lose the focus.
  fn ask_to_start_over() {
    if not sight.can_begin_next_day() { return }
    ask_first("Start over tomorrow?", "Come back tomorrow", :next_day)
  }

  <section class="panel" aria-label="Your errand">
    <ShoppingList list={sight.list} hold={sight.cargo.hold}/>
    <DayClock sight={sight}/>
    if sight.stage == :haggling {
      if is_first_market and sight.day == 1 { <Coach sight={sight}/> }
      <footer>
        <button
          class="small"
          aria-disabled={not sight.can_begin_next_day()}
          on.click={ask_to_start_over()}
        >
          "Start over"
        </button>
        <button
          class="small"
          on.click={ask_first("End the day and see the answer?", "Show the answer", :give_up)}
        >
          "Give up"
        </button>
      </footer>
    }
  </section>
}
