// The saved plans. Each market's has a key of its own, apart from the journal, so that no damage to
// one can cost a game or another plan.
import json
import storage
import ./rules/boats { Cargo }
import ./rules/builder { Number, last_number }
import ./rules/plan { Plan }
import ./rules/unsaved { Unsaved }

const prefix = "pineapple-plan-"

// A slot can't follow the open market from key to key, so the texts are kept here.
var stored = read_all()
live other_tabs = storage.watch(prefix, on.outside_change: read_again())

// What storage has refused lasts until the page closes, or another tab saves that market's plan.
var unsaved = Unsaved<Text>()
pub live dropped = @unsaved.dropped

fn key_of(number: Number) -> Text { "{prefix}{number}" }

fn number_of(key: Str) -> Number? {
  number = try Number.of(try key.strip_prefix(prefix)?.to_int())
  if key == key_of(number) { number } else { none }
}

fn read_all() -> Map<Number, Text> {
  var texts = Map<Number, Text>()
  for key in Storage.keys(:unsent) {
    if number_of(key) is some(number) and Storage.get(:unsent, key) is some(text) {
      texts[number] = text
    }
  }

  texts
}

pub fn read_again() {
  @stored = read_all()
  @unsaved.give_way(@stored)
}

pub fn forget_drop(number: Number) { @unsaved.forget_drop(number) }

fn text_at(number: Number) -> Text? { @unsaved.shown(number, @stored.get(number)) }

// Returns none if the market's plan can't be read.
pub fn at(number: Number, opening: Cargo) -> Plan? {
  Plan.read(text_at(number) else return Plan(), opening)
}

// The markets that have a plan, whether or not it can be read.
pub fn markets() -> List<Number> {
  var planned = List<Number>()
  for number in 1..=last_number {
    if text_at(number) is not none { planned.push(number) }
  }

  planned
}

pub fn is_unsaved(number: Number) -> Bool { @unsaved.has(number) }

// Changes the newest plan, which another tab may have saved. One that can't be read is replaced.
pub fn change(number: Number, opening: Cargo, make_change: fn(edit Plan)) {
  read_again()
  var changed = at(number, opening) else Plan()
  make_change(edit changed)
  save(number, if changed.steps.is_empty() { none } else { json.encode(changed) })
}

pub fn wipe(number: Number) {
  read_again()
  save(number, none)
}

fn save(number: Number, text: Text?) {
  claim before Storage.set(_, key, _) { key.starts_with(prefix) }

  if text != @stored.get(number) and Storage.set(:unsent, key_of(number), text) {
    @stored = read_all()
  }

  @unsaved.keep(number, @stored.get(number), text)
}
