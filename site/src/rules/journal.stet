// Everything that's kept between sittings: the moves made at each market.
import json { Json }
import ./builder { Number }
import ./score { Stars }
import ./visit { Move, Visit }

pub data Journal { moves: Map<Number, List<Move>> = Map(), last_played: Number = 1 }
pub Journal is Json

pub fn Journal.read(text: Str) -> Journal? { json.try_decode<Journal>(text) }

pub fn Journal.moves_at(self, number: Number) -> List<Move> { @moves.get(number) else [] }

// A game as it stood when the player looked at it. Another tab may play on while this one is still
// asking a question, so every change has to say which game it was meant for.
pub type Bookmark { number: Number, moves: List<Move> }

pub fn Journal.bookmark(self, number: Number) -> Bookmark {
  claim result.number == number and result.moves == @moves_at(number)

  Bookmark { number, moves: @moves_at(number) }
}

pub fn Journal.record(edit self, seen: Bookmark, move: Move) {
  claim if old @moves_at(seen.number) == seen.moves {
    @moves_at(seen.number) == seen.moves + [move]
  } else {
    identical(self, old self)
  }

  claim keeps_other_games(old self, self, seen.number)

  if @moves_at(seen.number) != seen.moves { return }
  @moves.get_or_insert(seen.number, []).push(move)
  @last_played = seen.number
}

// Only the game that the player saw can be wiped, and only if it's been won.
pub fn Journal.forget(edit self, seen: Bookmark) {
  claim if old (@moves_at(seen.number) == seen.moves and @stars_at(seen.number) > 0) {
    not @moves.has(seen.number)
  } else {
    identical(self, old self)
  }

  claim keeps_other_games(old self, self, seen.number)

  if @moves_at(seen.number) != seen.moves { return }
  if @stars_at(seen.number) > 0 { _ = @moves.swap_remove(seen.number) }
}

spec fn keeps_other_games(before: Journal, after: Journal, number: Number) -> Bool {
  every other: Number {
    other == number or after.moves.get(other) == before.moves.get(other)
  }
}

pub fn Journal.stars_at(self, number: Number) -> Stars {
  // A market has stars, and so can be wiped, just when its moves have won it.
  claim (result > 0)
    == (@moves.get(number) is some(played)
      and Visit.replay(builder.build(number), played).stage == :filled)

  moves = @moves.get(number) else return 0
  score.stars_earned(Visit.replay(builder.build(number), moves).sight())
}
