// One game: a move in each course, until somebody says it out loud or everybody goes home.
// This file has what's true of every evening, and how one begins. Its parts have the rest.
must not panic

import ./endings { Announcement, Ending, judge }
import ./family { Course, Person }
import ./gatherings { Gathering }
import ./knowledge { Exchange, Knowledge }
import ./moves { Card, Move, Refusal, is_possible, objection }
import ./party { Party }

part evening/playing, evening/judging, evening/specs, evening/lemmas

// A move that has been made. `newcomers` first heard the secret by it.
pub data Beat { move: Move, exchange: Exchange, newcomers: List<Person> }

pub type Evening {
  pub readonly party: Party,
  pub readonly hand: List<Card>,
  // The place of the current course in the timetable, from 0.
  pub readonly course_index: Int = 0,
  pub readonly courses_to_come: List<Course>,
  pub readonly beats: List<Beat> = [],
  pub readonly announcement: Announcement? = none,
  pub readonly is_over: Bool = false,
  // What was known on arrival and after each move, leaving out what an announcement taught. The
  // claims call the latest of these `in_private()`.
  history: ProofOnly<List<Knowledge>>,
}
  claim @history.size == @beats.size + 1
  claim 0 <= @course_index <= @beats.size
  claim if @announcement is none { identical(@party.known, @in_private()) }
  // An announcement informs exactly the people in the room, and only about each other. They all
  // know that they all know that they all know.
  claim every a: Person, b: Person, c: Person {
    @party.known.knows_that(a, b, c) == (@in_private().knows_that(a, b, c) or @all_heard(a, b, c))
  }
  // Whoever spoke was ready beforehand, in the company that they had.
  claim if @announcement is some(made) {
    @party.guests.has(made.speaker)
      and Party { ..@party, known: @in_private() }.is_ready(made.speaker)
  }
  claim @is_over or @announcement is none
  // The absent are just the guests who missed it. The unprepared are those to whom it was news.
  claim if @announcement is some(made) {
    every p: Person {
      made.absent.has(p) == (@party.guests.has(p) and not @heard_announcement(p))
        and made.unprepared.has(p) == (@heard_announcement(p) and not @in_private().knows(p))
    }
  }
  // A move's newcomers are just the guests who first heard the secret by it.
  claim every turn in 0..@beats.size {
    every p: Person {
      @beats[turn].newcomers.has(p)
        == (@party.guests.has(p) and not @history[turn].knows(p) and @history[turn + 1].knows(p))
    }
  }
  // Whoever has known the secret has known it ever since.
  claim every later in 0..@history.size {
    every earlier in 0..later {
      every p: Person {
        if @history[earlier].knows(p) { @history[later].knows(p) }
      }
    }
  }
  // Nobody forgets anything.
  claim every method { @party.known.includes(old @party.known) }
  // The count of courses goes up just as the ones to come run down.
  claim every method {
    @course_index + @courses_to_come.size == old @course_index + old @courses_to_come.size
  }

// What's known now, or if there has been an announcement, what was known just before it.
spec fn Evening.in_private(self) -> Knowledge { @history[@beats.size] }

spec fn Evening.all_heard(self, a: Person, b: Person, c: Person) -> Bool {
  @heard_announcement(a) and @heard_announcement(b) and @heard_announcement(c)
}

pub fn Evening.new(gathering: Gathering) -> Evening {
  // The insiders arrive knowing the secret, and nobody knows anything about anybody else.
  claim every a: Person, b: Person, c: Person {
    result.party.known.knows_that(a, b, c) == (gathering.insiders.has(a) and b == a and c == a)
  }

  claim not result.is_over and result.beats.is_empty() and result.course_index == 0
  claim result.party.guests == gathering.guests and result.hand == gathering.hand
  claim [result.party.course] + result.courses_to_come == gathering.courses

  var known = Knowledge()
  for arrived, insider in gathering.insiders {
    invariant every a: Person, b: Person, c: Person {
      known.knows_that(a, b, c) == (gathering.insiders[..arrived].has(a) and b == a and c == a)
    }

    known.share(Exchange { circle: [insider] })
  }

  spec on_arrival = known
  Evening {
    party: Party { guests: gathering.guests, course: gathering.courses[0], known },
    hand: gathering.hand,
    courses_to_come: gathering.courses[1..],
    history: proof_only([on_arrival]),
  }
}

// An announcement ends the evening, so everyone is still where they were when it was made.
pub fn Evening.heard_announcement(self, person: Person) -> Bool {
  @announcement is some(made) and @party.is_with(person, made.speaker)
}

// The elephant weighs a ton for each guest who knows and is keeping quiet.
pub fn Evening.elephant_tons(self) -> Int {
  claim if @announcement is none {
    result == @party.guests.count(guest => @party.known.knows(guest))
  }

  claim if @announcement is some(made) {
    result == @party.guests.count(guest => made.absent.has(guest) and @in_private().knows(guest))
  }

  @party.guests.count(guest => @party.known.knows(guest) and not @heard_announcement(guest))
}
