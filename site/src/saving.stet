// Keeps games and plans, both in one way. A tab has what it last read from storage, and on top of
// that the work which storage has refused. A change reads storage again, and then tries to save.
import storage
import ./rules/builder { Number, last_number }
import ./rules/journal { Bookmark, Journal }
import ./rules/unsaved { Unsaved }
import ./rules/visit { Move }
import ./stores/journal_store
import ./stores/plan_store

var saved_games = journal_store.last_heard()
var saved_plans = plan_store.read()

var unsaved_games = Unsaved<List<Move>>()
var unsaved_plans = Unsaved<Text>()

live other_tabs = storage.watch("pineapple-", on.outside_change: read_again())

// The games and plans as this tab shows them, saved or not.
pub live journal = @saved_games.with_unsaved(@unsaved_games)

pub fn plan_text(number: Number) -> Text? { @unsaved_plans.shown(number, @saved_plans.get(number)) }

// The markets that have a plan, whether or not it can be read.
pub fn planned_markets() -> List<Number> {
  var planned = List<Number>()
  for number in 1..=last_number {
    if plan_text(number) is not none { planned.push(number) }
  }

  planned
}

// What the page has to warn of.
pub live has_unplaced_damage = @journal.damage.is_unplaced or journal_store.is_unreadable
pub live has_unsaved_moves = not @unsaved_games.markets().is_empty()
pub live dropped_games = @unsaved_games.dropped
pub live dropped_plans = @unsaved_plans.dropped

pub fn has_unsaved_plan(number: Number) -> Bool { @unsaved_plans.has(number) }

// A move or a wipe begins here, and gets the newest journal to change. If the player was answering
// a question about a game that's since been dropped, the warning of that stays.
pub fn begin_move(number: Number, seen: Bookmark) -> Journal {
  if seen == @journal.bookmark(number) { end_drop_warnings(number) }
  read_again()
  @journal
}

// A change to a plan begins here, unless it follows from a move.
pub fn begin_planning(number: Number) {
  end_drop_warnings(number)
  read_plans()
}

// This comes before storage is read again, so that a clash which that finds is still told of.
fn end_drop_warnings(number: Number) {
  @unsaved_games.end_drop_warning(number)
  @unsaved_plans.end_drop_warning(number)
}

fn read_again() {
  read_games()
  read_plans()
}

fn read_games() {
  if journal_store.read() is some(newest) { @saved_games = newest }
  @unsaved_games.give_way(@saved_games.moves)
}

fn read_plans() {
  @saved_plans = plan_store.read()
  @unsaved_plans.give_way(@saved_plans)
}

// This market's game has just changed. The journal has all the other unsaved ones too.
pub fn save_game(number: Number, take changed: Journal) {
  if journal_store.write(changed) {
    @saved_games = changed
    @unsaved_games.mark_all_saved()
  } else {
    @unsaved_games.keep(number, @saved_games.moves.get(number), changed.moves.get(number))
  }
}

pub fn save_plan(number: Number, text: Text?) {
  claim before Storage.set(_, key, _) { key.starts_with("pineapple-plan-") }

  if text != @saved_plans.get(number) and plan_store.write(number, text) {
    @saved_plans = plan_store.read()
  }

  @unsaved_plans.keep(number, @saved_plans.get(number), text)
}
