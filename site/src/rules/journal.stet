// Everything that's kept between sittings: the moves made at each market.
import json { Json }
import ./builder { Number }
import ./score { Stars }
import ./visit { Move, Visit }

pub data Journal { moves: Map<Number, List<Move>> = Map(), last_played: Number = 1 }
pub Journal is Json

pub fn Journal.moves_at(self, number: Number) -> List<Move> { @moves.get(number) else [] }

pub fn Journal.record(edit self, number: Number, move: Move) {
  claim @moves_at(number) == old @moves_at(number) + [move]
  claim keeps_other_games(old self, self, number)

  @moves.get_or_insert(number, []).push(move)
  @last_played = number
}

// Only a game that's been won can be wiped. The page can't see to that by hiding its button, since
// another tab may begin a new game while this one is still asking.
pub fn Journal.forget(edit self, number: Number) {
  claim if old @stars_at(number) > 0 { not @moves.has(number) } else { identical(self, old self) }
  claim keeps_other_games(old self, self, number)

  if @stars_at(number) > 0 { _ = @moves.swap_remove(number) }
}

spec fn keeps_other_games(before: Journal, after: Journal, number: Number) -> Bool {
  every other: Number {
    other == number or after.moves.get(other) == before.moves.get(other)
  }
}

pub fn Journal.stars_at(self, number: Number) -> Stars {
  moves = @moves.get(number) else return 0
  score.stars_earned(Visit.replay(builder.build(number), moves).sight())
}
