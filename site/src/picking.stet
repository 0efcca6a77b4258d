// Putting a move together: first its card, and then its people, one at a time.
import ./family { Person }
import ./game
import ./moves { Card }
import ./turn { Draft }

// Choosing the card that's already chosen puts it back.
pub fn choose_card(card: Card) {
  if turn.draft?.card == card or game.on_stage.refusal(card, []) is not none {
    return turn.put_card_back()
  }

  turn.hold(Draft { card })

  // That has ended any pause, and Pip or Vivian may have spoken as the next course began.
  if game.on_stage.is_over { return turn.put_card_back() }
  if card.move_with([]) is some(move) { game.make_move(move) }
}

// Choosing the same person twice lets them off.
pub fn choose_person(person: Person) {
  game.look_inside(person)
  Draft { card, people, .. } = turn.draft else return
  chosen = if people.has(person) { [] } else { people + [person] }
  if game.on_stage.refusal(card, chosen) is some(refusal) {
    turn.hold(Draft { card, people, refusal })
  } else if card.move_with(chosen) is some(move) {
    game.make_move(move)
  } else {
    turn.hold(Draft { card, people: chosen })
  }
}

pub fn can_choose(person: Person) -> Bool {
  turn.draft is some(draft) and game.on_stage.refusal(draft.card, draft.people + [person]) is none
}

pub fn is_chosen(person: Person) -> Bool { turn.draft is some(draft) and draft.people.has(person) }
