// What this tab couldn't save, and what it has dropped. It's said in every market, and can't be
// dismissed.
import ../rules/builder { Number }
import ../saving
import ./warning { Warning }

pub view UnsavedWork() {
  <div class="unsaved-work">
    if saving.has_unsaved_moves {
      <Warning>
        "Some moves are unsaved, and will be lost when the page closes. Your next move tries again."
      </Warning>
    }
    if not saving.dropped_games.is_empty() {
      <Warning>
        "Your unsaved moves in {in_words(saving.dropped_games)} were dropped, as another tab has saved its own."
      </Warning>
    }
    if not saving.dropped_plans.is_empty() {
      <Warning>
        "Your unsaved plan in {in_words(saving.dropped_plans)} was dropped, as another tab has saved its own."
      </Warning>
    }
  </div>
}

fn in_words(markets: [Number]) -> Text {
  markets.sorted().map(number => "market {number}").join(" and ")
}
