// What Redo goes by: the last move that was made in each course of one gathering.
must not panic

import ./evening { Evening }
import ./moves { Move }

// Moves are remembered, and not positions, so that they can follow on from a move that was changed.
pub type Recall { moves: List<Move> = [] }

pub fn Recall.new() -> Recall {
  claim result.moves.is_empty()

  Recall {}
}

// Takes in the moves of this game. The courses that it hasn't played keep theirs.
pub fn Recall.note(edit self, evening: Evening) {
  claim every course: Int {
    @moves.get(course)
      == if 0 <= course < evening.beats.size {
        evening.beats[course].move
      } else {
        (old @moves).get(course)
      }
  }

  made = evening.beats.map(beat => beat.move)
  @moves = made + @moves[min(made.size, @moves.size)..]
}

// The move for the course that's next to be played. The rules may no longer allow it.
pub fn Recall.next_move(self, evening: Evening) -> Move? {
  claim (result is none) == (evening.is_over or @moves.size <= evening.beats.size)
  claim if result is some(move) { move == @moves[evening.beats.size] }

  if evening.is_over { none } else { @moves.get(evening.beats.size) }
}

// However far back a game is undone, Redo offers the move that was made there. Making it again
// changes nothing that's remembered, so the same goes for each move after it.
pub proof fn redo_retraces_the_game(before: Recall, game: Evening, earlier: Evening) {
  require earlier.beats.size <= game.beats.size
  require every at in 0..earlier.beats.size { earlier.beats[at].move == game.beats[at].move }

  spec recall = after_noting(before, game)
  claim if not earlier.is_over and earlier.beats.size < game.beats.size {
    recall.next_move(earlier) == game.beats[earlier.beats.size].move
  }

  claim every course: Int {
    after_noting(recall, earlier).moves.get(course) == recall.moves.get(course)
  }
}

spec fn after_noting(recall: Recall, evening: Evening) -> Recall {
  var noted = recall
  noted.note(evening)
  noted
}
