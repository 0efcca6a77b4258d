import random
import ./epilogues
import ./family { Course }
import ./gatherings { Gathering }
import ./samples { made_up_gathering, random_game }

// The diary puts each paragraph under the course that has the same place in the timetable.

test "an outburst as Pie begins has an entry of its own, under Pie" {
  trio: List<Person> = [:walter, :june, :vivian]
  var game = Evening(Gathering {
    title: "",
    intro: "",
    guests: trio,
    insiders: trio,
    hand: [:glance, :glance],
    courses: [
      Course { title: "Soup", kitchen: [:vivian] },
      Course { title: "Fish", kitchen: [:vivian] },
      Course { title: "Pie" },
    ],
  })

  game.play(:glance(:walter, :vivian))
  game.play(:glance(:june, :vivian))
  expect game.ending() == :scene and game.party.course.title == "Pie"
  expect epilogues.epilogue(game).starts_with(
    "Vivian has worked out that others knew, and that nobody has taken her into their confidence."
  )
  expect so_far(game).map(paragraph => paragraph.replace("\n", " ")) == [
    "Walter gives Vivian a meaningful look. Vivian understands it, but Walter can’t be sure of that.",
    "June gives Vivian a meaningful look. Vivian understands it, but June can’t be sure of that.",
    "Vivian can hold it in no longer.",
  ]
}

test "each course's entry tells the move and the announcement that were made in it, and no other" {
  set_time_limit(120s)
  var dice = random.new(1), late_speakers = Set<Person>()
  for _ in 0..2000 {
    gathering = made_up_gathering(edit dice)
    game = random_game(gathering, edit dice)
    last_course = gathering.courses.size - game.courses_to_come.size - 1
    entries = so_far(game)
    expect entries.size == last_course + 1
    for course, entry in entries {
      speaker = if course == last_course { game.announcement?.speaker } else { none }
      told = game.beats.get(course).map(beat => narrate(beat))
      match (told, speaker) {
        (some(move), none) => expect entry == move
        (some(move), some(who)) if who is :pip | :vivian =>
          expect entry == "{move} Then {who.title} can hold it in no longer."
        (some(_), some(who)) => expect entry == "{who.title} taps a glass, and says it out loud."
        (none, some(who)) => {
          expect entry == "{who.title} can hold it in no longer."
          _ = late_speakers.add(who)
        }
        (none, none) => panic("a course had neither a move nor an outburst")
      }
    }
  }

  expect late_speakers == Set.of([Person.pip, :vivian])
}
