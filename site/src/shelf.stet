// The half-played games that the browser keeps. Only the moves are kept, and they're played again,
// so no save can lead to a position that the rules don't.
must not panic

import json { Json }
import ./evening { Evening }
import ./gatherings { Gathering }
import ./moves { Move }
import ./salvage

pub data KeptGame { gathering: Text, moves: List<Move> }
pub data Shelf { games: List<KeptGame> = [] }

KeptGame is Json
pub Shelf is Json

// A damaged game costs no other. This is none if nothing can be read.
pub fn Shelf.from_save(text: Str) -> Shelf? {
  Shelf { games: try salvage.entries<Shelf, KeptGame>(text, whole => whole.games) }
}

// A game that's finished, or not yet begun, leaves nothing on the shelf.
pub fn Shelf.keep(edit self, gathering: Str, evening: Evening) {
  claim @first_moves_under(gathering)
    == if evening.is_over { [] } else { evening.beats.map(it => it.move) }
  claim @games.count(kept => kept.gathering == gathering) <= 1

  // No other gathering's game is lost or changed.
  claim @games.filter(kept => kept.gathering != gathering)
    == (old @games).filter(kept => kept.gathering != gathering)

  @games.retain(kept => kept.gathering != gathering)
  if evening.is_over or evening.beats.is_empty() { return }
  @games.push(KeptGame { gathering, moves: evening.beats.map(it => it.move) })
}

spec fn Shelf.first_moves_under(self, title: Str) -> List<Move> {
  @games.first_where(kept => kept.gathering == title)?.moves else []
}

// The position on arrival, and after each kept move. Damage to a title can leave two games under
// it, so this takes the first that can be played. If none can, there's only the arrival.
pub fn Shelf.positions(self, gathering: Gathering) -> List<Evening> {
  claim result.size >= 1 and not result[0].is_over and result[0].beats.is_empty()
  claim result.size == 1
    or (any kept in @games {
      kept.gathering == gathering.title and retraces(result, kept.moves)
    })

  // No other entry, whatever is in it, keeps a game that can be played from coming back.
  claim every kept in @games {
    if can_resume(kept, gathering) { result.size > 1 }
  }

  for at, kept in @games {
    invariant every earlier in @games[..at] { not can_resume(earlier, gathering) }

    if kept.gathering != gathering.title or kept.moves.is_empty() { continue }
    if replay(gathering, kept.moves) is some(reached) { return reached }
  }

  [Evening(gathering)]
}

spec fn can_resume(kept: KeptGame, gathering: Gathering) -> Bool {
  kept.gathering == gathering.title
    and not kept.moves.is_empty()
    and replay(gathering, kept.moves) is not none
}

// There's an unfinished position before the first move, and after each.
spec fn retraces(reached: [Evening], moves: [Move]) -> Bool {
  reached.size == moves.size + 1
    and (every at in 0..reached.size {
      not reached[at].is_over and reached[at].beats.map(it => it.move) == moves[..at]
    })
}

// If a move is refused or ends the evening, the game wasn't one that could be kept.
fn replay(gathering: Gathering, moves: [Move]) -> List<Evening>? {
  claim if result is some(reached) { retraces(reached, moves) }

  var evening = Evening(gathering)
  var reached: List<Evening> = [copy evening]
  for made, move in moves {
    invariant reached.size == made + 1 and evening.beats.map(it => it.move) == moves[..made]
    invariant every at in 0..reached.size {
      not reached[at].is_over and reached[at].beats.map(it => it.move) == moves[..at]
    }

    evening.play(move) catch _ { return none }
    if evening.is_over { return none }
    reached.push(evening)
  }

  reached
}

pub fn Shelf.is_half_played(self, gathering: Gathering) -> Bool { @positions(gathering).size > 1 }
