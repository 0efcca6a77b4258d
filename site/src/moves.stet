// What the player can ask for, and why it may be refused.
must not panic

import json { Json }
import ./family { Person }
import ./party { Party }

pub table Card | title: Str | people_needed: Int {
  whisper      | "Whisper"  | 2
  glance       | "Glance"   | 2
  remark       | "Remark"   | 1
  toast        | "Toast"    | 1
  wait         | "Wait"     | 0
}

pub type Move =
  | whisper(Person, Person)
  | glance(Person, Person)
  | remark(Person)
  | toast(Person)
  | wait

pub Move is Json

pub table Move.card(self) -> Card {
  :whisper(_, _) => :whisper
  :glance(_, _)  => :glance
  :remark(_)     => :remark
  :toast(_)      => :toast
  :wait          => :wait
}

// The people that the player picks for a move. The one who acts comes first.
pub fn Move.people(self) -> List<Person> {
  match self {
    :whisper(actor, other) | :glance(actor, other) => [actor, other]
    :remark(actor) | :toast(actor) => [actor]
    :wait => []
  }
}

// Whoever this move asks to speak.
pub fn Move.asked(self) -> Person? {
  claim every person: Person { (result == person) == (self == :toast(person)) }

  if self is :toast(asked) { asked } else { none }
}

// This is none unless the card has just the people that it needs.
pub fn Card.move_with(self, people: [Person]) -> Move? {
  claim every move: Move {
    (result == move) == (move.card() == self and move.people() == people)
  }

  match (self, people) {
    (:whisper, [actor, other]) => :whisper(actor, other)
    (:glance, [actor, other]) => :glance(actor, other)
    (:remark, [actor]) => :remark(actor)
    (:toast, [actor]) => :toast(actor)
    (:wait, []) => :wait
    else => none
  }
}

// A toast or a wait costs only time.
pub fn Card.is_limited(self) -> Bool { self is not :toast | :wait }

pub type Refusal =
  | too_late
  | none_left
  | not_invited(Person)
  | in_the_dark(Person)
  | alone(Person)
  | out_of_reach(Person)

// Whoever acts has to be a guest who knows, and has to have another guest within reach.
pub spec fn is_possible(party: Party, move: Move) -> Bool {
  match move {
    :whisper(actor, other) =>
      can_act(party, actor) and other != actor and party.is_with(other, actor)
    :glance(actor, other) => can_act(party, actor)
      and other != actor
      and party.guests.has(other)
      and (party.is_with(other, actor)
        or party.course.room_of(actor) == :parlor
        or party.course.room_of(other) == :parlor)
    :remark(actor) | :toast(actor) => can_act(party, actor)
      and (any other in party.guests { other != actor and party.is_with(other, actor) })
    :wait => true
  }
}

spec fn can_act(party: Party, actor: Person) -> Bool {
  party.guests.has(actor) and party.known.knows(actor)
}

// Why these people can't play this card. `people` may be just the first of a pair.
pub fn objection(party: Party, card: Card, people: [Person]) -> Refusal? {
  // The reason that the player is given is a true one.
  claim match result {
    some(:not_invited(person)) => people.has(person) and not party.guests.has(person)
    some(:in_the_dark(person)) => people.first() == person and not party.known.knows(person)
    some(:alone(person)) => people.first() == person and party.company_of(person).is_empty()
    some(:out_of_reach(person)) =>
      people.get(1) == person and not party.company_of(people[0]).has(person)
    some(:too_late | :none_left) => false
    none => true
  }

  actor = try people.first()
  if not party.guests.has(actor) { return :not_invited(actor) }
  if not party.known.knows(actor) { return :in_the_dark(actor) }
  if not party.guests.any(guest => can_reach(party, card, actor, guest)) { return :alone(actor) }

  other = try people.get(1)
  if not party.guests.has(other) { return :not_invited(other) }
  if not can_reach(party, card, actor, other) { return :out_of_reach(other) }
  none
}

fn can_reach(party: Party, card: Card, actor: Person, other: Person) -> Bool {
  (here, there) = (party.course.room_of(actor), party.course.room_of(other))
  actor != other and (if card == :glance { here.has_view_of(there) } else { here == there })
}
