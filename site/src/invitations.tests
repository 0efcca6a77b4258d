import codec
import sha256
import ./advice
import ./evening { Evening }
import ./family { Person, Room }
import ./gatherings
import ./knowledge { Knowledge }
import ./moves { Card }

fn every_invitation() -> List<Invitation> { Kind.all.flat_map(kind => kind.invitations()) }

test "an invitation has the guests, cards and courses that its kind calls for" {
  (kind, size) = each((Kind.supper, 4), (Kind.dinner, 5), (Kind.banquet, 6))
  for invitation in kind.invitations() {
    Gathering { intro, guests, insiders, hand, courses, .. } = invitation.gathering()
    expect guests.size == size and guests.has(:walter)
    expect insiders.size is 1 | 2
    expect Person.all.filter(person => intro.contains(person.title)) == insiders
    expect size - hand.size is 1 | 2 and hand.all(card => card is :whisper | :glance | :remark)
    expect courses.size == size and Set.of(courses.map(course => course.title)).size == size
    for course in courses {
      expect course.kitchen.size <= 3 and course.porch.size <= 3
      expect (course.kitchen + course.porch).all(person => guests.has(person))
    }

    for at in 1..size {
      expect guests.any(guest => courses[at - 1].room_of(guest) != courses[at].room_of(guest))
    }

    expect guests.all(guest => courses[size - 1].room_of(guest) == :parlor)
  }
}

// This leaves out the words, and the order of every list but the courses.
fn puzzle_in(gathering: Gathering) -> (List<List<Room>?>, List<Bool>, List<Int>) {
  rooms = Person.all.map(person => if gathering.guests.has(person) {
    some(gathering.courses.map(course => course.room_of(person)))
  } else {
    none
  })

  cards = Card.all.map(card => Int(gathering.hand.count(held => held == card)))
  (rooms, Person.all.map(person => gathering.insiders.has(person)), cards)
}

test "no two gatherings are the same puzzle, or have the same title" {
  everything = gatherings.the_seven + every_invitation().map(it => it.gathering())
  expect Set.of(everything.map(puzzle_in)).size == 7 + 2997
  expect Set.of(everything.map(it => it.title)).size == 7 + 2997
}

// What turns up when every game that could still be won is played out.
data Survey {
  positions: Set<(Int, List<Card>, Knowledge)> = Set(),
  moves_tried: Int = 0,
  winning_speakers: Set<Person?> = Set(),
  most_cards_left_over: Int = 0,
}

fn Survey.new(gathering: Gathering) -> Survey {
  var survey = Survey {}
  survey.explore(Evening(gathering))
  survey
}

fn Survey.explore(edit self, game: Evening) {
  if game.ending() == :together {
    _ = @winning_speakers.add(game.announcement?.speaker)
    @most_cards_left_over = max(@most_cards_left_over, game.hand.size)
  }

  if advice.is_hopeless(game) { return }
  if not @positions.add((game.beats.size, copy game.hand, copy game.party.known)) { return }
  for move in advice.legal_moves(game) {
    if game.courses_to_come.is_empty() and move is not :toast(_) { continue }
    var next = copy game
    next.play(move)
    @moves_tried += 1
    @explore(next)
  }
}

fn has_a_losing_first_card(gathering: Gathering) -> Bool {
  arrival = Evening(gathering)
  advice.legal_moves(arrival)
    .any(move => move.card().is_limited() and advice.hint(gathering, [move]) == :undo(1))
}

fn follow_hints(gathering: Gathering) -> Evening {
  var game = Evening(gathering)
  while not game.is_over {
    :play(move) =
      advice.hint(gathering, game.beats.map(it => it.move)) else panic("the hints gave up")
    game.play(move)
  }

  game
}

// A hint never tries a move that the survey doesn't, so this limits the time that any hint takes.
const most_moves_to_try = 15_000

test "every invitation is won by following quick hints, needs every card and can go wrong at once" {
  set_time_limit(5m)
  for invitation in each(Kind.all).invitations().chunks(111).list()[each(0..9)] {
    gathering = invitation.gathering()
    survey = Survey(gathering)
    expect follow_hints(gathering).ending() == :together
    expect survey.most_cards_left_over == 0
    expect survey.moves_tried <= most_moves_to_try
    expect has_a_losing_first_card(gathering)
  }
}

test "the first twenty of a kind don't all have one answer" {
  set_time_limit(120s)
  kind = each(Kind.all)
  winners = kind.invitations()[..20].map(it => Survey(it.gathering()).winning_speakers)
  expect winners.count(speakers => not speakers.has(Person.walter)) >= 5
  if kind == :supper { expect winners.any(speakers => speakers.has(Person.gran)) }
}

fn listed(people: [Person]) -> Text { people.map(person => person.name).join(" ") }

fn written_out(gathering: Gathering) -> Text {
  cards = gathering.hand.map(card => card.name).join(" ")
  var lines: List<Text> = [
    "{gathering.title}. {gathering.intro}",
    "{listed(gathering.guests)} | {listed(gathering.insiders)} | {cards}",
  ]

  for course in gathering.courses {
    lines.push("{course.title}: {listed(course.kitchen)} | {listed(course.porch)}")
  }

  lines.join("\n")
}

// If this fails, players' peanuts and kept games now belong to other puzzles. Mend the code.
test "every title means the gathering that it always has" {
  everything = every_invitation().map(it => written_out(it.gathering())).join("\n")
  expect codec.hex(sha256.sha256(everything))
    == "6b2df5c27593bdc22593e41d38d2ff7f466fbb7d896db152271bd0532d408a60"
}

test "a title leads back to its invitation" {
  for invitation in every_invitation() {
    expect Invitation.from_title(invitation.gathering().title) == invitation
  }
}

test "no other spelling is a title" {
  expect Invitation.from_title("Dinner 17") == Invitation { kind: :dinner, number: 17 }
  for title in ["Supper 1000", "Supper 0", "Supper 017", "Supper +1", "Supper  1", "Supper 1 "] {
    expect Invitation.from_title(title) is none
  }

  for title in ["supper 1", "Supper", "Lunch 1", "Sunday Tea", ""] {
    expect Invitation.from_title(title) is none
  }
}

test "a number can have leading zeros, and any spaces around it" (number: Number, zeros: u8) {
  space = each("", "  ", "\t", "\u{a0}")
  expect read_number("{space}{"0".repeat(zeros)}{number}{space}") == number
}

test "anything but a whole number from 1 to 999 is refused" {
  for typed in ["0", "000", "1000", "-3", "+3", "2.5", "2.0", "1e2", "0x10", "1_0", "1 7", "ten"] {
    expect read_number(typed) is none
  }

  // The last is 17 more than 2 to the 64th.
  for typed in ["", " ", "17th", "18446744073709551633"] { expect read_number(typed) is none }
}
