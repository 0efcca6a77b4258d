// The puzzles. In each of them the family hears the news afresh.
import ./family { Course, Person }
import ./moves { Card }

pub type Courses = List<Course> where it.size > 0

pub data Gathering {
  // Progress is saved under the title.
  title: Text,
  intro: Text,
  guests: List<Person>,
  // Each of these guests arrives knowing the secret, and of nobody else who does.
  insiders: List<Person>,
  hand: List<Card>,
  // The player makes one move in each.
  courses: Courses,
}

pub const all: List<Gathering> = [
  Gathering {
    title: "Sunday Tea",
    intro: "Walter is selling Pemberton’s Pickles, and can’t bring himself to say so. Let everyone in on it quietly, then have somebody raise a toast. And don’t let Gran hear last.",
    guests: [:walter, :june, :gran, :felix],
    insiders: [:walter, :felix],
    hand: [:whisper, :whisper],
    courses: [
      Course { title: "Coats off", porch: [:felix] },
      Course { title: "Tea", kitchen: [:felix] },
      Course { title: "Scones" },
      Course { title: "Goodbyes" },
    ],
  },
]
