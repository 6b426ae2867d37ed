// The saved journal, which market is open, and how the game there stands.
import router
import storage
import ./plans
import ./rules/builder { Number }
import ./rules/journal { Bookmark, Journal }
import ./rules/plan { Change, Plan }
import ./rules/score { Stars }
import ./rules/unsaved { Unsaved }
import ./rules/visit { Move, Visit }

const journal_key = "pineapple-journal"

// Earlier releases saved in :local, where a crash can lose a minute of play. Their games come along
// with the first move that's made here. They may be out of date after that, so they never stand in
// for damaged ones.
live earlier = storage.slot(journal_key, Journal(), from_text: Journal.read)

live saved =
  storage.slot(journal_key, Journal(), from_text: Journal.read, area: :unsent, shows_notice: false)

live has_saved = @saved.found is not none or @saved.is_unreadable

// From a failed save to the next good one, the slot holds what was refused, and doesn't hear other
// tabs. This follows what's really in storage meanwhile.
var last_read = Journal()
live other_tabs = storage.watch(journal_key, on.outside_change: read_again())

live stored = if @saved.has_failed {
  @last_read
} else if @has_saved {
  @saved.value
} else {
  @earlier.value
}

var unsaved = Unsaved<List<Move>>()
live journal = @stored.with_unsaved(@unsaved)

// This is read once, so that playing in another tab doesn't move this one.
var resumed = @journal.last_played

pub live number: Number = addressed_number() else @resumed

// These two hold the secrets, so they stay in this file.
live open_market = builder.build(@number)
live open_visit = Visit.replay(@open_market, @journal.moves_at(@number))

pub live sight = @open_visit.sight()
pub live solution = @open_visit.solution()
pub live bookmark = @journal.bookmark(@number)
pub live is_damaged_here = @journal.damage.markets.has(@number)
pub live has_unsaved_moves = not @unsaved.markets().is_empty()
pub live dropped_games = @unsaved.dropped

live saved_plan = plans.at(@number, @sight.opening)
pub live plan = @saved_plan else Plan()
pub live is_plan_damaged = @saved_plan is none
pub live is_plan_unsaved = plans.is_unsaved(@number)
pub live dropped_plans = plans.dropped

pub live has_unplaced_damage = @journal.damage.is_unplaced
  or (if @has_saved { @saved.is_unreadable } else { @earlier.is_unreadable })

fn addressed_number() -> Number? { Number.of(try router.query("market")?.to_int()) }

pub fn stars_at(market: Number) -> Stars { @journal.stars_at(market) }

pub fn played_after(last: Int) -> List<Number> { @journal.played_after(last, plans.markets()) }

// A bookmark is always of the open market, since a question closes when the player leaves.
pub fn record(seen: Bookmark, move: Move) {
  if seen == @bookmark { forget_drops() }
  read_again()
  answered = @sight.log.size
  var changed = copy @journal
  if not changed.record(seen, move) { return }
  save(changed)

  // Any move drops a plan that can't be read, and an answer may take a step off one that can.
  answer = @sight.log.get(answered)
  plans.change(@number, @sight.opening, it => if answer is some(entry) { it.hear(entry) })
}

pub fn forget(seen: Bookmark) {
  if seen == @bookmark { forget_drops() }
  read_again()
  var changed = copy @journal
  if not changed.forget(seen) { return }
  save(changed)
  plans.wipe(@number)
}

pub fn change_plan(change: Change) {
  forget_drops()
  plans.change(@number, @sight.opening, it => it.apply(change))
}

// This comes before storage is read again, so that a clash which that finds is still told of.
fn forget_drops() {
  @unsaved.forget_drop(@number)
  plans.forget_drop(@number)
}

fn read_again() {
  @saved.read_again()
  if @saved.has_failed and read_past_the_slot() is some(newest) { @last_read = newest }
  @unsaved.give_way(@stored.moves)
  plans.read_again()
}

fn read_past_the_slot() -> Journal? {
  Journal.read(Storage.get(:unsent, journal_key) else return @earlier.value)
}

// The open market's game has just changed. The journal has all the other unsaved ones too.
fn save(changed: Journal) {
  @last_read = @stored
  @saved.set(changed)
  if @saved.has_failed {
    @unsaved.keep(@number, @stored.moves.get(@number), changed.moves.get(@number))
  } else {
    @unsaved.mark_all_saved()
  }
}
