// What becomes of one game's text, which was [NUMBER,[MOVE,…]]. The sample is any JSON at all.
type Harm = one_move | one_count | all_moves | no_moves | extra_part | number | whole_game

fn spoiled(number: Number, moves: List<Move>, harm: Harm, sample: json.Sample) -> Text {
  junk = json.fill(`{"junk":?}`, sample.tree())
  var parts = moves.map(move => json.encode(move))
  match harm {
    :one_move => parts.insert(parts.size / 2, junk)
    :one_count => parts.push(`{"offer":{"to":0,"swap":{"give":{"counts":[-1,0,0,0,0]}}}}`)
    :all_moves => return "[{number},{junk}]"
    :no_moves => return "[{number}]"
    :extra_part => return "[{number},{json.encode(moves)},{junk}]"
    :number => return "[{number + builder.last_number},{json.encode(moves)}]"
    :whole_game => return junk
  }

  "[{number},[{parts.join(",")}]]"
}

fn reopened(text: Str) -> Journal { Journal.read(text) else panic("every game was lost") }

test "whichever games are damaged, the others keep their moves, then and after more play" (
  games: Map<Number, (List<Move>, Harm?)>,
  sample: json.Sample,
  later: List<(u8, Move)>,
) {
  var texts = List<Text>(), expected = Map<Number, List<Move>>(), warned = Set<Number>()
  for number, (moves, harm) in games {
    if harm is some(kind) {
      texts.push(spoiled(number, moves, kind, sample))
      if kind is not :number | :whole_game { warned.add(number) }
    } else {
      texts.push(json.encode((number, moves)))
      expected[number] = moves
    }
  }

  var journal = reopened("\{\"moves\":[{texts.join(",")}]\}")
  expect journal.moves == expected and Set.of(journal.damage.markets) == warned
  expect journal.damage.is_unplaced == games.any((_, game) => game.1 is some(:number | :whole_game))
  expect reopened(json.encode(journal)) == journal

  markets = games.keys() + [7]
  for (pick, move) in later {
    number = markets[Int(pick) % markets.size]
    journal.record(journal.bookmark(number), move)
    expected.get_or_insert(number, []).push(move)
    warned.swap_remove(number)
    journal = reopened(json.encode(journal))
    expect journal.moves == expected and Set.of(journal.damage.markets) == warned
  }
}

test "if two games have one number, neither is trusted, and the rest are kept" {
  journal = reopened(`{"moves":[[1,["give_up"]],[1,["next_day"]],[3,["give_up"]]]}`)
  expect journal.moves.keys() == [3] and Set.of(journal.damage.markets) == Set.of([1])
  expect journal.damage.is_unplaced and journal.damage.texts.size == 2
}

test "damage outside the games costs none of them" {
  rest = each(`"last_played":0`, `"damage":7`, `"damage":{"markets":[2]}`, `"lost_played":3`)
  journal = reopened(`{"moves":[[2,["give_up"]]],` + rest + "}")
  expect journal.moves_at(2) == [Move.give_up]
  expect journal.last_played == 1 and journal.damage == Damage {}
}

test "later damage doesn't hide earlier damage" {
  first = reopened(`{"moves":[[2,["shrug"]],[5,["give_up"]],[6,["next_day"]]],"last_played":6}`)
  second = reopened(json.encode(first).replace("give_up", "sigh"))
  expect second.moves.keys() == [6] and second.last_played == 6
  expect second.damage == Damage { markets: [2, 5], texts: [`[2,["shrug"]]`, `[5,["sigh"]]`] }
}
