// What the player can ask for, and why it may be refused.
import ./family { Person }
import ./party { Party }

pub table Card | title: Str | people_needed: Int {
  whisper      | "Whisper"  | 2
  glance       | "Glance"   | 2
  remark       | "Remark"   | 1
  toast        | "Toast"    | 1
  wait         | "Wait"     | 0
}

pub type Move =
  | whisper(Person, Person)
  | glance(Person, Person)
  | remark(Person)
  | toast(Person)
  | wait

pub table Move.card(self) -> Card {
  :whisper(_, _) => :whisper
  :glance(_, _)  => :glance
  :remark(_)     => :remark
  :toast(_)      => :toast
  :wait          => :wait
}

// The people that the player picks for a move. The one who acts comes first.
pub fn Move.people(self) -> List<Person> {
  match self {
    :whisper(actor, other) | :glance(actor, other) => [actor, other]
    :remark(actor) | :toast(actor) => [actor]
    :wait => []
  }
}

// This is none unless the card has just the people that it needs.
pub fn Card.move_with(self, people: [Person]) -> Move? {
  match (self, people) {
    (:whisper, [actor, other]) => :whisper(actor, other)
    (:glance, [actor, other]) => :glance(actor, other)
    (:remark, [actor]) => :remark(actor)
    (:toast, [actor]) => :toast(actor)
    (:wait, []) => :wait
    else => none
  }
}

// A toast or a wait costs only time.
pub fn Card.is_limited(self) -> Bool { self is not :toast | :wait }

pub type Refusal =
  | too_late
  | none_left
  | not_invited(Person)
  | in_the_dark(Person)
  | alone(Person)
  | out_of_reach(Person)

// Why these people can't play this card. `people` may be just the first of a pair.
pub fn objection(party: Party, card: Card, people: [Person]) -> Refusal? {
  actor = try people.first()
  if not party.guests.has(actor) { return :not_invited(actor) }
  if not party.known.knows(actor) { return :in_the_dark(actor) }
  if not party.guests.any(guest => can_reach(party, card, actor, guest)) { return :alone(actor) }

  other = try people.get(1)
  if not party.guests.has(other) { return :not_invited(other) }
  if not can_reach(party, card, actor, other) { return :out_of_reach(other) }
  none
}

fn can_reach(party: Party, card: Card, actor: Person, other: Person) -> Bool {
  (here, there) = (party.course.room_of(actor), party.course.room_of(other))
  actor != other and (if card == :glance { here.has_view_of(there) } else { here == there })
}
