// Plays generated games beside a plain model, which keeps each thought as a chain of names.
// [a, b, c] says that a knows that b knows that c knows.
import ./advice
import ./evening { Evening }
import ./family { Course, Person }
import ./gatherings
import ./moves { Move }

type Chains = Set<List<Person>>

fn chain(people: [Person]) -> List<Person> {
  var names = List<Person>()
  for person in people {
    if names.last() != person { names.push(person) }
  }

  names
}

// Each thinker finds out that the group is talking about it.
fn see(edit chains: Chains, thinkers: [Person], group: [Person]) {
  for a in thinkers {
    _ = chains.add([a])
    for b in group {
      for c in group { _ = chains.add(chain([a, b, c])) }
    }
  }
}

fn room_with(person: Person, guests: [Person], course: Course) -> List<Person> {
  guests.filter(
    guest => course.kitchen.has(guest) == course.kitchen.has(person)
      and course.porch.has(guest) == course.porch.has(person)
  )
}

fn model_move(edit chains: Chains, move: Move, guests: [Person], course: Course) {
  match move {
    :whisper(a, b) => {
      onlookers = room_with(a, guests, course).filter(guest => chains.has([guest]))
      names = guests.filter(guest => a == :felix and chains.has([a, guest]))
      see(edit chains, onlookers + [b], [a, b])
      for name in names {
        for people in [[b, b, name], [a, b, name], [b, a, name]] { _ = chains.add(chain(people)) }
      }
    }
    :glance(a, b) if chains.has([a, b]) => see(edit chains, [a, b], [a, b])
    :glance(a, b) if chains.has([b]) => see(edit chains, [b], [a])
    :remark(a) => see(edit chains, room_with(a, guests, course), [a])
    else => {}
  }
}

fn expect_same(game: Evening, chains: Chains) {
  for a in Person.all {
    for b in Person.all {
      for c in Person.all {
        expect game.party.known.knows_that(a, b, c) == chains.has(chain([a, b, c]))
      }
    }
  }
}

test "every thought matches the model's, after every move" (which: u8, choices: [u16; 6]) {
  gathering = gatherings.all[Int(which) % gatherings.all.size]
  var game = Evening(gathering)
  var chains = Set<List<Person>>()
  for insider in gathering.insiders { _ = chains.add([insider]) }

  for turn, choice in choices {
    options = advice.legal_moves(game)
    if options.is_empty() { break }
    move = options[Int(choice) % options.size]
    game.play(move)
    model_move(edit chains, move, gathering.guests, gathering.courses[turn])

    var audience = List<Person>()
    if game.announcement is some(made) {
      audience = room_with(made.speaker, gathering.guests, game.party.course)
    }

    see(edit chains, audience, audience)
    expect_same(game, chains)
    expect game.elephant_tons() == Person.all.count(p => chains.has([p]) and not audience.has(p))
  }

  expect game.ending() is not none
}
