// The saved journal, and which market is open.
import router
import storage
import ./rules/builder { Number }
import ./rules/journal { Journal }
import ./rules/visit { Move }

live saved = storage.slot("pineapple-journal", Journal {})
pub live journal = @saved.value

// This is read once, so that playing in another tab doesn't move this one.
var resumed = @journal.last_played

pub live number: Number = addressed_number() else @resumed

fn addressed_number() -> Number? { Number.of(try router.query("market")?.to_int()) }

pub fn record(market: Number, move: Move) { @saved.change(it => it.record(market, move)) }

pub fn forget(market: Number) { @saved.change(it => it.forget(market)) }
