// Searches for a way to the best ending, for the hints.
import ./evening { Evening }
import ./gatherings { Gathering }
import ./knowledge { Knowledge }
import ./moves { Card, Move }

// A position is the number of moves made, the cards left and what everybody knows.
type Position = (Int, List<Card>, Knowledge)

// The next move toward the best ending, or else the fewest moves to undo to bring it within reach.
pub type Hint = play(Move) | undo(Int)

// `made` has the moves so far, which haven't ended the evening.
pub fn hint(gathering: Gathering, made: [Move]) -> Hint {
  // A search that fails has tried only lost positions, so the next one needn't try them again.
  var tried = Set<Position>()
  for undone in 0..=made.size {
    var evening = Evening(gathering)
    for move in made[..made.size - undone] {
      evening.play(move) catch _ { panic("a move that was made has been refused") }
    }

    steps = search(evening, edit tried) else continue
    return if undone == 0 { :play(steps[0]) } else { :undo(undone) }
  }

  panic("every gathering can be won")
}

// Returns moves that lead from here to the best ending, if there are any.
pub fn plan(evening: Evening) -> List<Move>? {
  var tried = Set<Position>()
  search(evening, edit tried)
}

fn search(evening: Evening, edit tried: Set<Position>) -> List<Move>? {
  if evening.ending() == :together { return [] }
  if is_hopeless(evening) { return none }
  if not tried.add((evening.beats.size, copy evening.hand, copy evening.party.known)) {
    return none
  }

  for move in legal_moves(evening) {
    if evening.courses_to_come.is_empty() and move is not :toast(_) { continue }
    var next = copy evening
    next.play(move) catch _ { panic("a legal move was refused") }

    // Waiting does as well as a move that changes nothing, and is better advice.
    if move != :wait and not next.is_over and next.party.known == evening.party.known { continue }
    if search(next, edit tried) is some(rest) { return [move] + rest }
  }

  none
}

pub fn is_hopeless(evening: Evening) -> Bool {
  cannot_tell_everyone = not evening.hand.has(:remark)
    and evening.hand.count(card => card == :whisper) < evening.party.in_the_dark().size
  evening.is_over or cannot_tell_everyone or not evening.slighted().is_empty()
}

// Toasts come first, so that a plan ends as soon as it can.
pub fn legal_moves(evening: Evening) -> List<Move> {
  guests = evening.party.guests
  var candidates = guests.map(guest => Move.toast(guest))
  for actor in guests {
    for other in guests {
      candidates.extend([:whisper(actor, other), :glance(actor, other)])
    }

    candidates.push(:remark(actor))
  }

  candidates.push(:wait)
  candidates.filter(move => evening.refusal(move.card(), move.people()) is none)
}
