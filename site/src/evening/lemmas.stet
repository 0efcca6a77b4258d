// A rule about picking a move, and two facts that the proofs of who heard last rely on.
part of evening

// The page asks for a card, and then for one person at a time, and may refuse each of those picks.
// They all get through just when the whole move is allowed.
pub proof fn picks_lead_to_allowed_moves(evening: Evening, move: Move) {
  spec people = move.people()
  claim evening.allows(move)
    == (every picked in 0..=people.size { evening.refusal(move.card(), people[..picked]) is none })
}

// If the moves left a guest in the dark, only the announcement can have told the last one.
proof fn no_move_was_last(evening: Evening) {
  claim every p: Person {
    if not evening.all_know(evening.in_private()) {
      evening.heard_last(p)
        == (evening.party.guests.has(p)
          and not evening.in_private().knows(p)
          and evening.all_know(evening.party.known))
    }
  }
}

// If one move told some guest and left none in the dark, then no other move did.
proof fn one_move_is_last(evening: Evening, turn: Int, newcomer: Person, p: Person) {
  require 0 <= turn < evening.beats.size and evening.party.guests.has(newcomer)
  require not evening.history[turn].knows(newcomer) and evening.all_know(evening.history[turn + 1])
  claim evening.heard_last(p)
    == (evening.party.guests.has(p) and not evening.history[turn].knows(p))
}
