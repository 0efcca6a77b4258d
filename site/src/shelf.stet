// The half-played games that the browser keeps. Only the moves are kept, and they're played again,
// so no save can lead to a position that the rules don't.
must not panic

import json { Json }
import ./evening { Evening }
import ./gatherings { Gathering }
import ./moves { Move }
import ./salvage

pub data KeptGame { gathering: Text, moves: List<Move> }
pub data Shelf { games: List<KeptGame> = [] }

KeptGame is Json
pub Shelf is Json

// A damaged game costs no other. This is none if nothing can be read.
pub fn Shelf.from_save(text: Str) -> Shelf? {
  json.try_decode<Shelf>(text) else Shelf { games: try salvage.entries<KeptGame>(text) }
}

pub fn Shelf.moves_in(self, gathering: Str) -> List<Move> {
  @games.first_where(kept => kept.gathering == gathering)?.moves else []
}

// A game that's finished, or not yet begun, leaves nothing on the shelf.
pub fn Shelf.keep(edit self, gathering: Str, evening: Evening) {
  claim @moves_in(gathering) == if evening.is_over { [] } else { evening.beats.map(it => it.move) }

  // No other gathering's game is lost or changed.
  claim @games.filter(kept => kept.gathering != gathering)
    == (old @games).filter(kept => kept.gathering != gathering)

  @games.retain(kept => kept.gathering != gathering)
  if evening.is_over or evening.beats.is_empty() { return }
  @games.push(KeptGame { gathering, moves: evening.beats.map(it => it.move) })
}

// The position on arrival, and after each kept move. If a move is refused or ends the evening, the
// game wasn't one that could be kept, and there's only the arrival.
pub fn Shelf.positions(self, gathering: Gathering) -> List<Evening> {
  spec kept = @moves_in(gathering.title)
  claim result.size == 1 or result.size == kept.size + 1
  claim every at in 0..result.size {
    not result[at].is_over and result[at].beats.map(it => it.move) == kept[..at]
  }

  var evening = Evening(gathering)
  var reached: List<Evening> = [copy evening]
  for made, move in @moves_in(gathering.title) {
    invariant reached.size == made + 1 and evening.beats.map(it => it.move) == kept[..made]
    invariant every at in 0..reached.size {
      not reached[at].is_over and reached[at].beats.map(it => it.move) == kept[..at]
    }

    evening.play(move) catch _ { return [Evening(gathering)] }
    if evening.is_over { return [Evening(gathering)] }
    reached.push(evening)
  }

  reached
}

pub fn Shelf.is_half_played(self, gathering: Gathering) -> Bool { @positions(gathering).size > 1 }
