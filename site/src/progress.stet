// The saved journal, which market is open, and how the game there stands.
import router
import storage
import ./plans
import ./rules/builder { Number }
import ./rules/journal { Bookmark, Journal }
import ./rules/plan { Change, Plan }
import ./rules/score { Stars }
import ./rules/visit { Move, Visit }

// Earlier releases saved in :local, where a crash can lose a minute of play. Their games come along
// with the first move that's made here. They may be out of date after that, so they never stand in
// for damaged ones.
live earlier = storage.slot("pineapple-journal", Journal(), from_text: Journal.read)
live saved = storage.slot("pineapple-journal", Journal(), from_text: Journal.read, area: :unsent)
live has_saved = @saved.found is not none or @saved.is_unreadable
live journal = if @has_saved { @saved.value } else { @earlier.value }

// This is read once, so that playing in another tab doesn't move this one.
var resumed = @journal.last_played

pub live number: Number = addressed_number() else @resumed

// These two hold the secrets, so they stay in this file.
live open_market = builder.build(@number)
live open_visit = Visit.replay(@open_market, @journal.moves_at(@number))

pub live sight = @open_visit.sight()
pub live solution = @open_visit.solution()
pub live bookmark = @journal.bookmark(@number)
pub live is_damaged_here = @journal.damage.markets.has(@number)

live saved_plan = plans.at(@number, @sight.opening)
pub live plan = @saved_plan else Plan()
pub live is_plan_damaged = @saved_plan is none
pub live is_plan_unsaved = plans.is_unsaved(@number)

pub live has_unplaced_damage = @journal.damage.is_unplaced
  or (if @has_saved { @saved.is_unreadable } else { @earlier.is_unreadable })

fn addressed_number() -> Number? { Number.of(try router.query("market")?.to_int()) }

pub fn stars_at(market: Number) -> Stars { @journal.stars_at(market) }

pub fn played_after(last: Int) -> List<Number> { @journal.played_after(last, plans.markets()) }

// A bookmark is always of the open market, since a question closes when the player leaves.
pub fn record(seen: Bookmark, move: Move) {
  bring_earlier_games()
  plans.read_again()
  answered = @sight.log.size
  if not @saved.change(it => it.record(seen, move)) { return }

  // Any move drops a plan that can't be read, and an answer may take a step off one that can.
  answer = @sight.log.get(answered)
  plans.change(@number, @sight.opening, it => if answer is some(entry) { it.hear(entry) })
}

pub fn forget(seen: Bookmark) {
  bring_earlier_games()
  if @saved.change(it => it.forget(seen)) { plans.wipe(@number) }
}

pub fn change_plan(change: Change) {
  plans.change(@number, @sight.opening, it => it.apply(change))
}

fn bring_earlier_games() {
  @saved.read_again()
  if not @has_saved { @saved.set(@earlier.value) }
}
