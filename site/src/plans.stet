// The saved plans. Each market's has a key of its own, apart from the journal, so that no damage to
// one can cost a game or another plan.
import storage
import ./rules/boats { Cargo }
import ./rules/builder { Number }
import ./rules/plan { Plan }

const prefix = "pineapple-plan-"

// A slot can't follow the open market from key to key, so the texts are kept here.
var stored = read_all()
live other_tabs = storage.watch(prefix, on.outside_change: @stored = read_all())

fn key_of(number: Number) -> Text { "{prefix}{number}" }

fn read_all() -> Map<Text, Text> {
  var texts = Map<Text, Text>()
  for key in Storage.keys(:unsent) {
    if key.starts_with(prefix) and Storage.get(:unsent, key) is some(text) { texts[key] = text }
  }

  texts
}

// Returns none if the market's plan can't be read.
pub fn at(number: Number, opening: Cargo) -> Plan? {
  Plan.read(@stored.get(key_of(number)) else return Plan(), opening)
}
