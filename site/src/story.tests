import ./epilogues
import ./family { Course }
import ./gatherings { Gathering }

// The diary puts each paragraph under the course that has the same place in the timetable.

test "an outburst as Pie begins has an entry of its own, under Pie" {
  trio: List<Person> = [:walter, :june, :vivian]
  var game = Evening(Gathering {
    title: "",
    intro: "",
    guests: trio,
    insiders: trio,
    hand: [:glance, :glance],
    courses: [
      Course { title: "Soup", kitchen: [:vivian] },
      Course { title: "Fish", kitchen: [:vivian] },
      Course { title: "Pie" },
    ],
  })

  game.play(:glance(:walter, :vivian))
  game.play(:glance(:june, :vivian))
  expect game.ending() == :scene and game.party.course.title == "Pie"
  expect epilogues.epilogue(game).starts_with(
    "Vivian has worked out that others knew, and that nobody has taken her into their confidence."
  )
  expect so_far(game).map(paragraph => paragraph.replace("\n", " ")) == [
    "Walter gives Vivian a meaningful look. Vivian understands it, but Walter can’t be sure of that.",
    "June gives Vivian a meaningful look. Vivian understands it, but June can’t be sure of that.",
    "Vivian can hold it in no longer.",
  ]
}
