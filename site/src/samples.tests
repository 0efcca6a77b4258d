// Inputs that the tests share: moves, gatherings, games and damaged saves.
import random
import ./advice
import ./evening { Evening }
import ./family { Course, Person }
import ./gatherings { Gathering }
import ./invitations { Kind }
import ./moves { Card, Move }

// Every move that can be written, allowed or not, for tests that mustn't rely on the hints' list.
pub const every_move: List<Move> = list_moves()

fn list_moves() -> List<Move> {
  var listed: List<Move> = [:wait]
  for actor in Person.all {
    listed.extend([:remark(actor), :toast(actor)])
    for other in Person.all {
      listed.extend([:whisper(actor, other), :glance(actor, other)])
    }
  }

  listed
}

// This many of each kind.
pub fn first_invitations(count: Int) -> List<Gathering> {
  Kind.all.flat_map(kind => kind.invitations()[..count].map(it => it.gathering()))
}

// Any guests in any order, in any rooms. The longer ones leave time for rare things to happen.
pub fn made_up_gathering(edit dice: random.Rng, most_courses: Int = 12) -> Gathering {
  var guests: List<Person> = Person.all
  dice.shuffle(edit guests)
  guests.truncate(1 + max(dice.below(6), dice.below(6)))
  var insiders = copy guests
  dice.shuffle(edit insiders)
  insiders.truncate(1 + dice.below(guests.size))

  var hand = List<Card>(), courses = List<Course>()
  for (card, most) in [(Card.whisper, 3), (:glance, 9), (:remark, 2)] {
    hand.grow_by(dice.below(most + 1), card)
  }

  for _ in 0..=dice.below(most_courses) {
    var course = Course { title: "" }
    are_apart = dice.below(3) > 0
    for guest in guests {
      match dice.below(3) {
        0 if are_apart => course.kitchen.push(guest)
        1 if are_apart => course.porch.push(guest)
        else => {}
      }
    }

    courses.push(course)
  }

  Gathering { title: "", intro: "", guests, insiders, hand, courses }
}

pub fn game_after(gathering: Gathering, made: [Move]) -> Evening {
  var game = Evening(gathering)
  for move in made { game.play(move) }
  game
}

pub fn sunday_tea(made: [Move]) -> Evening { game_after(gatherings.the_seven[0], made) }

// Any move that's allowed, in a game that isn't over.
pub fn random_move(game: Evening, edit dice: random.Rng) -> Move {
  options = advice.legal_moves(game)
  options[dice.below(options.size)]
}

// A game that's been played at random to its end.
pub fn random_game(gathering: Gathering, edit dice: random.Rng) -> Evening {
  var game = Evening(gathering)
  while not game.is_over { game.play(random_move(game, edit dice)) }
  game
}

pub data DamagedSave {
  text: Text,
  // The places of the entries that the damage didn't touch.
  intact: List<Int>,
  // Whether all that happened is that one letter was dropped or changed.
  is_one_letter: Bool,
}

// Some of these leave the save as good JSON that means something else.
const scraps: List<Text> = ["", "x", "1", `"`, `{`, "}", "]", ",", `],"x":[`, `"x":`, "null"]

// A save that lists these entries under `name`, with each stretch in turn replaced by each scrap.
pub fn damaged_saves(name: Str, entries: [Text]) -> List<DamagedSave> {
  sound = "\{\"{name}\":[{entries.join(",")}]}"
  starts = entries.map(entry => sound.find_bytes(entry) else panic("an entry wasn't written"))
  var saves = List<DamagedSave>()
  for from in 0..=sound.size {
    for length in [0, 1, 8, sound.size] {
      to = min(from + length, sound.size)
      intact = List
        .filled_by(entries.size, at => at)
        .filter(at => to <= starts[at] or starts[at] + entries[at].size <= from)
      for scrap in scraps {
        is_one_letter = to - from == 1 and scrap.size <= 1
        saves.push(DamagedSave { text: sound[..from] + scrap + sound[to..], intact, is_one_letter })
      }
    }
  }

  saves
}
