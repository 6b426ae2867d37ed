// What this tab couldn't save. It's said in every market, and can't be dismissed.
import ../progress

pub view UnsavedWork() {
  <div class="unsaved-work">
    if progress.has_unsaved_moves {
      <div class="alert warning" role="alert">
        "Some moves are unsaved, and will be lost when the page closes. Your next move tries again."
      </div>
    }
  </div>
}
