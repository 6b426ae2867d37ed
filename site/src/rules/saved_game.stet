// Reads one game's text by itself, so that damage elsewhere can't affect it.
import json
import ./builder { Number }
import ./visit { Move }

// A sound game's text is [NUMBER,[MOVE,…]]. A part that can't be read is none.
pub data SavedGame { text: Text, number: Number?, moves: List<Move>? }

pub fn SavedGame.read(text: Str) -> SavedGame {
  claim result.text == text
  claim if json.try_decode<(Number, List<Move>)>(text) is some((number, moves)) {
    result.number == number and result.moves == moves
  } else {
    result.moves is none
  }

  if json.try_decode<(Number, List<Move>)>(text) is some((number, moves)) {
    return SavedGame { text, number, moves }
  }

  SavedGame { text, number: leading_number(text), moves: none }
}

fn leading_number(text: Str) -> Number? {
  parts = try json.try_decode<List<json.RawJson>>(text)
  json.try_decode<Number>(try parts.first()?.text())
}
