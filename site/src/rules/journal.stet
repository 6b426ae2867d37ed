// Everything that's kept between sittings: the moves made at each market.
import json { Json }
import ./builder { Number }
import ./score { Stars }
import ./visit { Move, Visit }

pub data Journal { moves: Map<Number, List<Move>> = Map(), last_played: Number = 1 }
pub Journal is Json

pub fn Journal.moves_at(self, number: Number) -> List<Move> { @moves.get(number) else [] }

pub fn Journal.record(edit self, number: Number, move: Move) {
  @moves.get_or_insert(number, []).push(move)
  @last_played = number
}

pub fn Journal.forget(edit self, number: Number) { _ = @moves.swap_remove(number) }

pub fn Journal.stars_at(self, number: Number) -> Stars {
  moves = @moves.get(number) else return 0
  score.stars_earned(Visit.replay(builder.build(number), moves).sight())
}
