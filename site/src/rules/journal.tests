// What becomes of one game's text, which was [NUMBER,[MOVE,…]]. The sample is any JSON at all.
type Damage = one_move | one_count | all_moves | no_moves | extra_part | number | whole_game

fn spoiled(number: Number, moves: List<Move>, damage: Damage, sample: json.Sample) -> Text {
  junk = json.fill(`{"junk":?}`, sample.tree())
  var parts = moves.map(move => json.encode(move))
  match damage {
    :one_move => parts.insert(parts.size / 2, junk)
    :one_count => parts.push(`{"offer":{"to":0,"swap":{"give":{"counts":[-1,0,0,0,0]}}}}`)
    :all_moves => return "[{number},{junk}]"
    :no_moves => return "[{number}]"
    :extra_part => return "[{number},{json.encode(moves)},{junk}]"
    :number => return "[{number + builder.last_number},{json.encode(moves)}]"
    :whole_game => return junk
  }

  "[{number},[{parts.join(",")}]]"
}

test "whichever games are damaged, the others keep their moves, then and after more play" (
  games: Map<Number, (List<Move>, Damage?)>,
  sample: json.Sample,
  later: List<(u8, Move)>,
) {
  var texts = List<Text>(), expected = Map<Number, List<Move>>()
  for number, (moves, damage) in games {
    if damage is some(kind) {
      texts.push(spoiled(number, moves, kind, sample))
    } else {
      texts.push(json.encode((number, moves)))
      expected[number] = moves
    }
  }

  var journal = Journal.read("\{\"moves\":[{texts.join(",")}]\}") else Journal {}
  expect journal.moves == expected

  markets = games.keys() + [7]
  for (pick, move) in later {
    number = markets[Int(pick) % markets.size]
    journal.record(journal.bookmark(number), move)
    expected.get_or_insert(number, []).push(move)
    journal = Journal.read(json.encode(journal)) else Journal {}
    expect journal.moves == expected
  }
}
