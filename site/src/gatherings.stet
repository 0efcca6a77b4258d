// What a gathering is, and the seven that were made by hand. In each of them the family hears the
// news afresh. The other 2,997 are in invitations.stet.
import ./family { Course, Person }
import ./moves { Card }

pub type Courses = List<Course> where it.size > 0

pub data Gathering {
  // Progress is saved under the title.
  title: Text,
  intro: Text,
  guests: List<Person>,
  // Each of these guests arrives knowing the secret, and of nobody else who does.
  insiders: List<Person>,
  hand: List<Card>,
  // The player makes one move in each.
  courses: Courses,
}
  // A guest who was listed twice would count as two allies, and as two tons of elephant.
  where guests.all(guest => guests.count(other => other == guest) == 1),
    not insiders.is_empty() and insiders.all(insider => guests.has(insider))

pub const the_seven: List<Gathering> = [
  Gathering {
    title: "Sunday Tea",
    intro: """
      Walter is selling Pemberton’s Pickles, and can’t bring himself to say so. Let everyone in
      on it quietly, then have somebody raise a toast. And don’t let Gran hear last.
      """,
    guests: [:walter, :june, :gran, :felix],
    insiders: [:walter, :felix],
    hand: [:whisper, :whisper],
    courses: [
      Course { title: "Coats off", porch: [:felix] },
      Course { title: "Tea", kitchen: [:felix] },
      Course { title: "Scones" },
      Course { title: "Goodbyes" },
    ],
  },
  Gathering {
    title: "Thin Walls",
    intro: """
      Nobody is in a confiding mood tonight, but the Pembertons all mutter. June would gladly
      say it out loud, if only she’d overheard every one of them.
      """,
    guests: [:walter, :june, :gran, :felix],
    insiders: [:walter],
    hand: [:remark, :remark, :remark],
    courses: [
      Course { title: "Sherry", kitchen: [:felix] },
      Course { title: "Soup", porch: [:walter] },
      Course { title: "Pie", kitchen: [:gran] },
      Course { title: "Coffee" },
    ],
  },
  Gathering {
    title: "Everybody Knows",
    intro: """
      It was in the morning paper. All five of them read it, and all five hid their copy to
      spare the others. You have two glances, and Walter would need four.
      """,
    guests: [:walter, :june, :gran, :felix, :pip],
    insiders: [:walter, :june, :gran, :felix, :pip],
    hand: [:glance, :glance],
    courses: [
      Course { title: "Juice", kitchen: [:june, :gran], porch: [:felix] },
      Course { title: "Eggs", kitchen: [:june], porch: [:felix, :pip] },
      Course { title: "Kippers", kitchen: [:gran], porch: [:walter] },
      Course { title: "Crossword" },
    ],
  },
  Gathering {
    title: "Little Pitchers",
    intro: """
      Pip was under the desk when Walter signed, and she has promised not to tell. But she’s
      seven today, and anything that three people know isn’t really a secret.
      """,
    guests: [:walter, :june, :gran, :felix, :pip],
    insiders: [:walter, :pip],
    hand: [:whisper, :whisper, :whisper, :glance],
    courses: [
      Course { title: "Hats on", kitchen: [:felix] },
      Course { title: "Presents", kitchen: [:walter, :felix] },
      Course { title: "Sardines", porch: [:walter, :felix] },
      Course { title: "Jelly", porch: [:walter] },
      Course { title: "Cake" },
    ],
  },
  Gathering {
    title: "Vivian Drops In",
    intro: """
      Aunt Vivian is back from the Riviera, and is watching for signs that she’s being left out.
      Get to her before she finds any.
      """,
    guests: [:walter, :june, :gran, :felix, :vivian],
    insiders: [:walter],
    hand: [:whisper, :whisper, :glance, :remark],
    courses: [
      Course { title: "Kisses", kitchen: [:gran, :vivian] },
      Course { title: "Martinis", kitchen: [:gran, :felix, :vivian] },
      Course { title: "Slides", kitchen: [:felix] },
      Course { title: "More slides", porch: [:felix] },
      Course { title: "Nightcap" },
    ],
  },
  Gathering {
    title: "The Grapevine",
    intro: """
      Felix has it from the lawyer’s clerk: the sale has gone through, and even Walter hasn’t
      heard. But Felix can’t tell a secret without saying who else is in on it.
      """,
    guests: [:walter, :june, :felix, :vivian, :pip],
    insiders: [:felix],
    hand: [:whisper, :whisper, :whisper, :whisper],
    courses: [
      Course { title: "Punch", kitchen: [:june, :pip], porch: [:vivian] },
      Course { title: "Charades", kitchen: [:june], porch: [:walter, :pip] },
      Course { title: "Rummy", kitchen: [:vivian], porch: [:walter, :pip] },
      Course { title: "Cheese", porch: [:walter] },
      Course { title: "Cocoa" },
    ],
  },
  Gathering {
    title: "The Centenary",
    intro: """
      A hundred years of Pemberton’s Pickles, and the whole family has come to drink to the next
      hundred. Walter has the contract in his pocket. Good luck.
      """,
    guests: [:walter, :june, :gran, :felix, :vivian, :pip],
    insiders: [:walter],
    hand: [:whisper, :whisper, :glance, :glance, :remark],
    courses: [
      Course { title: "Arrivals", kitchen: [:felix], porch: [:vivian] },
      Course { title: "Gherkins", kitchen: [:felix], porch: [:walter] },
      Course { title: "Goose", kitchen: [:felix], porch: [:walter, :gran] },
      Course { title: "Trifle", kitchen: [:felix], porch: [:gran] },
      Course { title: "Portrait", kitchen: [:june], porch: [:gran] },
      Course { title: "Champagne" },
    ],
  },
]

// Two gatherings with one title would share their peanuts.
expect Set.of(the_seven.map(gathering => gathering.title)).size == the_seven.size
