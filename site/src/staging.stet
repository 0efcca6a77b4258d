// Where each relative stands, and the face that they make.
import ./evening { Evening }
import ./faces { Mood }
import ./family { Person }
import ./moves { Move }
import ./party { Party }

// How far a guest stands from the middle of their room. A whispering pair stand together.
pub fn offset(party: Party, person: Person, move: Move) -> Int {
  room = party.course.room_of(person)
  pair = if move is :whisper(_, _) { move.people() } else { [] }
  lineup = party.people_in(room).sorted_by(guest => not pair.has(guest))
  place = lineup.find(person) else return 0
  if room == :parlor and lineup.size == 2 and pair.has(person) {
    parlor_places(3)[place]
  } else if room == :parlor {
    parlor_places(lineup.size)[place]
  } else {
    place * 100 - (lineup.size - 1) * 50
  }
}

// Everyone keeps clear of the middle of the parlor, for no reason that they'd care to give.
fn parlor_places(count: Int) -> List<Int> {
  match count {
    0..=2 => [-170, 170]
    3 => [-260, -155, 175]
    4 => [-260, -155, 155, 260]
    5 => [-275, -175, -75, 160, 265]
    else => [-275, -175, -75, 75, 175, 275]
  }
}

pub fn mood(evening: Evening, person: Person) -> Mood {
  if evening.announcement is some(made) and evening.heard_announcement(person) {
    if person == made.speaker {
      return if person == :vivian { :cross } else { :speaking }
    }

    if evening.slighted().has(person) { return :cross }
    return if made.unprepared.has(person) or made.speaker.is_impulsive {
      :shocked
    } else {
      :carefree
    }
  }

  if not evening.party.known.knows(person) { return :carefree }
  if evening.slighted().has(person) { return :cross }
  if evening.party.is_ready(person) { :resolved } else { :uneasy }
}

// A raised glass shows who would give the toast if they were asked, or who gave it.
pub fn has_glass(evening: Evening, person: Person) -> Bool {
  if evening.is_over {
    evening.announcement?.speaker == person and not person.is_impulsive
  } else {
    evening.party.would_toast(person)
  }
}
