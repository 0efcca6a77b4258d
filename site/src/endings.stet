// How an evening ends, which depends on how the news came out.
must not panic

import json { Json }
import ./family { Person }

pub const most_peanuts = 3

pub data Announcement {
  speaker: Person,
  // These guests were in another room.
  absent: List<Person>,
  // These guests were in the room, and had no idea.
  unprepared: List<Person>,
}

pub table Ending | title: Str                     | peanuts: Int {
  together       | "The Elephant Takes Its Leave" | most_peanuts
  bombshell      | "The Bombshell"                | 2
  cold_shoulder  | "The Cold Shoulder"            | 1
  left_out       | "What Did I Miss?"             | 1
  blurted        | "Out of the Mouths of Babes"   | 1
  scene          | "The Scene"                    | 0
  unspoken       | "The Elephant Moves In"        | 0
}

pub Ending is Json

// A gathering counts as won once it has all its peanuts, so only the best ending may earn them.
claim every ending: Ending { (ending.peanuts >= most_peanuts) == (ending == :together) }

// `slighted` has the proud relatives who heard last.
pub fn judge(announcement: Announcement, slighted: [Person]) -> Ending {
  claim result != :unspoken
  claim (result == :together)
    == (not announcement.speaker.is_impulsive
      and announcement.absent.size + announcement.unprepared.size + slighted.size == 0)

  if announcement.speaker == :vivian { return :scene }
  if announcement.speaker == :pip { return :blurted }
  if not announcement.absent.is_empty() { return :left_out }
  if not slighted.is_empty() { return :cold_shoulder }
  if not announcement.unprepared.is_empty() { return :bombshell }
  :together
}
