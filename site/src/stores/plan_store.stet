// Reads and writes the plans' texts. Each market's has a key of its own, apart from the journal, so
// that no damage to one can cost a game or another plan.
import ../rules/builder { Number }

const prefix = "pineapple-plan-"

fn key_of(number: Number) -> Text { "{prefix}{number}" }

fn number_of(key: Str) -> Number? {
  number = try Number.of(try key.strip_prefix(prefix)?.to_int())
  if key == key_of(number) { number } else { none }
}

pub fn read() -> Map<Number, Text> {
  var texts = Map<Number, Text>()
  for key in Storage.keys(:unsent) {
    if number_of(key) is some(number) and Storage.get(:unsent, key) is some(text) {
      texts[number] = text
    }
  }

  texts
}

// Returns false if storage refused it.
pub fn write(number: Number, text: Text?) -> Bool { Storage.set(:unsent, key_of(number), text) }
