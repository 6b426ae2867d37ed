// Everything that's kept between sittings: the moves made at each market.
import json { Json }
import ./builder { Number }
import ./saved_game { SavedGame }
import ./score { Stars }
import ./unsaved { Unsaved }
import ./visit { Move, Visit }

pub type Journal {
  pub readonly moves: Map<Number, List<Move>> = Map(),
  pub readonly last_played: Number = 1,
  pub readonly damage: Damage = Damage {},
}
  // No market that has a game is said to have lost it.
  claim every number in @damage.markets { not @moves.has(number) }

pub Journal is Json

// What couldn't be read. This is saved too, so that playing elsewhere doesn't hide it.
pub data Damage {
  markets: List<Number> = [],  // These have lost a game, and haven't been played since.
  is_unplaced: Bool = false,   // Since the last move, a game has been lost from an unknown market.
  texts: List<Text> = [],
}

pub Damage is Json

// A journal's text, taken apart no further than its games.
data Outline is Json {
  moves: List<json.RawJson>,
  last_played: json.RawJson?,
  damage: json.RawJson?,
}

pub fn Journal.new() -> Journal { Journal {} }

// Keeps all the games that can be read. Returns none if they can't even be told apart.
pub fn Journal.read(text: Str) -> Journal? {
  claim every sound: Journal {
    if json.spells(text, sound) and not sound.moves.is_empty() { result == sound }
  }

  // A text that has lost the name "moves" would pass for an empty journal.
  if json.try_decode<Journal>(text) is some(whole) and not whole.moves.is_empty() { return whole }

  outline = try json.try_decode<Outline>(text)
  games = outline.moves.map(game => SavedGame.read(game.text()))
  Journal {
    ..Journal.salvage(games, read_part<Damage>(outline.damage) else Damage {}),
    last_played: read_part<Number>(outline.last_played) else 1,
  }
}

fn read_part<T: Json + Owned>(part: json.RawJson?) -> T? { json.try_decode<T>(try part?.text()) }

// If two games have one number, there's no telling which is that market's, so neither is used.
fn Journal.salvage(games: [SavedGame], take earlier: Damage) -> Journal {
  // A market gets its own game and no other, whatever has become of the rest.
  claim every game in games {
    if game.number is some(number) {
      result.moves.get(number)
        == (if games.count(other => other.number == number) == 1 { game.moves } else { none })
    }
  }

  claim every number, _ in result.moves {
    any game in games { game.number == number }
  }

  // Just the markets that have lost a game are marked, and no text is thrown away.
  claim every number: Number {
    result.damage.markets.has(number)
      == (not result.moves.has(number)
        and (earlier.markets.has(number) or any game in games { game.number == number }))
  }

  claim every text in earlier.texts { result.damage.texts.has(text) }
  claim every game in games {
    (game.number is some(number) and result.moves.has(number)) or result.damage.texts.has(game.text)
  }

  var kept = Map<Number, List<Move>>(), texts = earlier.texts
  for game in games {
    invariant every number, moves in kept {
      any other in games {
        other.number == number and other.moves == moves and is_placed(other, games)
      }
    }

    if is_placed(game, games) and game.number is some(number) and game.moves is some(moves) {
      kept[number] = moves
    } else {
      texts.push(game.text)
    }
  }

  named = earlier.markets + games.filter_map(game => game.number)
  damage = Damage {
    markets: named.filter(number => not kept.has(number)),
    is_unplaced: earlier.is_unplaced or games.any(game => not is_placed(game, games)),
    texts,
  }

  Journal { moves: kept, damage }
}

fn is_placed(game: SavedGame, games: [SavedGame]) -> Bool {
  game.number is not none and games.count(other => other.number == game.number) == 1
}

pub fn Journal.moves_at(self, number: Number) -> List<Move> { @moves.get(number) else [] }

// The journal as a tab shows it, and would save it.
pub fn Journal.with_unsaved(self, unsaved: Unsaved<List<Move>>) -> Journal {
  claim every number: Number {
    result.moves.get(number) == unsaved.shown(number, @moves.get(number))
  }

  // Whatever another tab has saved in the other markets is kept, as is the text of any damage.
  claim every number: Number {
    unsaved.has(number)
      or (result.moves.get(number) == @moves.get(number)
        and result.damage.markets.has(number) == @damage.markets.has(number))
  }

  claim result.damage.texts == @damage.texts

  var shown = self
  markets = unsaved.markets()
  for at, number in markets {
    invariant every done in markets[..at] {
      shown.moves.get(done) == unsaved.shown(done, @moves.get(done))
    }

    if unsaved.shown(number, @moves.get(number)) is some(moves) {
      shown.put(number, moves)
    } else {
      _ = shown.moves.swap_remove(number)
    }
  }

  shown
}

fn Journal.put(edit self, number: Number, take moves: List<Move>) {
  @moves[number] = moves
  @last_played = number
  @damage.markets.retain(other => other != number)
  @damage.is_unplaced = false
}

// The markets after this one that have a saved game, damaged or not, or a plan, lowest first.
pub fn Journal.played_after(self, last: Int, planned: [Number]) -> List<Number> {
  claim every number: Number {
    result.has(number)
      == (number > last
        and (not @moves_at(number).is_empty()
          or @damage.markets.has(number)
          or planned.has(number)))
  }

  claim every i in 1..result.size { result[i - 1] < result[i] }

  var played = List<Number>()
  for number in 1..=builder.last_number {
    has_moves = @moves.get(number) is some(moves) and not moves.is_empty()
    if number > last and (has_moves or @damage.markets.has(number) or planned.has(number)) {
      played.push(number)
    }
  }

  played
}

// A game as it stood when the player looked at it. Another tab may play on while this one is still
// asking a question, so every change has to say which game it was meant for.
pub type Bookmark { number: Number, moves: List<Move> }

pub fn Journal.bookmark(self, number: Number) -> Bookmark {
  claim result.number == number and result.moves == @moves_at(number)

  Bookmark { number, moves: @moves_at(number) }
}

// Returns whether the move was recorded.
pub fn Journal.record(edit self, seen: Bookmark, move: Move) -> ignorable Bool {
  claim result == (old @moves_at(seen.number) == seen.moves)
  claim if old @moves_at(seen.number) == seen.moves {
    @moves_at(seen.number) == seen.moves + [move] and not @damage.is_unplaced
  } else {
    identical(self, old self)
  }

  claim keeps_other_games(old self, self, seen.number)

  if @moves_at(seen.number) != seen.moves { return false }
  @put(seen.number, seen.moves + [move])
  true
}

// Only the game that the player saw can be wiped, and only if it's been won. Returns whether it
// was.
pub fn Journal.wipe(edit self, seen: Bookmark) -> ignorable Bool {
  claim result == old (@moves_at(seen.number) == seen.moves and @stars_at(seen.number) > 0)
  claim if old (@moves_at(seen.number) == seen.moves and @stars_at(seen.number) > 0) {
    not @moves.has(seen.number)
  } else {
    identical(self, old self)
  }

  claim keeps_other_games(old self, self, seen.number)

  if @moves_at(seen.number) != seen.moves or @stars_at(seen.number) == 0 { return false }
  _ = @moves.swap_remove(seen.number)
  true
}

spec fn keeps_other_games(before: Journal, after: Journal, number: Number) -> Bool {
  after.damage.texts == before.damage.texts and every other: Number {
    other == number
      or (after.moves.get(other) == before.moves.get(other)
        and after.damage.markets.has(other) == before.damage.markets.has(other))
  }
}

pub fn Journal.stars_at(self, number: Number) -> Stars {
  // A market has stars, and so can be wiped, just when its moves have won it.
  claim (result > 0)
    == (@moves.get(number) is some(played)
      and Visit.replay(builder.build(number), played).stage == :filled)

  moves = @moves.get(number) else return 0
  score.stars_earned(Visit.replay(builder.build(number), moves).sight())
}
