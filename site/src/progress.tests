import ./gatherings
import ./samples { damaged_saves }

// A sound entry has the place of its gathering. The others are damaged in their values, their shape
// or their syntax.
type Place = Int where 0 <= it < 7
type Entry = sound(Place, Ending) | cut_short(Place, Ending, u8) | misspelled(Place) | other(u8)
type Entries = List<Entry> where it.size <= 8

const oddities: List<Text> = [
  "null",
  "7",
  "[]",
  "",
  "}]}",
  `"{"`,
  `{}`,
  `{"ending":"scene"}`,
  `{"gathering":7,"ending":"scene"}`,
  `{"gathering":"Sunday Tea","ending":{"together":[]}}`,
]

fn written(entry: Entry) -> Text {
  match entry {
    :sound(place, ending) =>
      json.fill(`{"gathering": ?, "ending": ?}`, gatherings.the_seven[place].title, ending.name)
    :cut_short(place, ending, size) => {
      whole = written(:sound(place, ending))
      whole.first_bytes(Int(size) % whole.size)
    }
    :misspelled(place) => written(:sound(place, :together)).replace("together", "togther")
    :other(which) => oddities[Int(which) % oddities.size]
  }
}

test "a save gives just its sound entries, whatever is around them" (
  entries: Entries,
  is_closed: Bool,
) {
  var sound = List<Result>()
  for entry in entries {
    :sound(place, ending) = entry else continue
    sound.push(Result { gathering: gatherings.the_seven[place].title, ending })
  }

  text = `{"results":[` + entries.map(written).join(",") + (if is_closed { "]}" } else { "" })
  album = Progress.from_save(text) else Progress {}
  expect album.results == sound
}

test "whatever is saved is read back in full" (album: Progress) {
  expect (Progress.from_save(json.encode(album)) else Progress {}) == album
}

test "damage to any one letter outside an entry costs nothing, and adds nothing" {
  saves = damaged_saves("results", [written(:sound(1, :bombshell))])
    .filter(save => save.is_one_letter and save.intact == [0])
  expect not saves.is_empty()
  for save in saves {
    expect Progress.from_save(save.text)?.results
      == [Result { gathering: "Thin Walls", ending: :bombshell }]
  }
}

test "an entry is found among half a million nested braces" {
  text = `{"a":`.repeat(500_000) + written(:sound(1, :bombshell)) + "}".repeat(500_000)
  expect Progress.from_save(text)?.results
    == [Result { gathering: "Thin Walls", ending: :bombshell }]
}

test "wherever the save is damaged, each ending that the damage didn't touch still counts" {
  set_time_limit(120s)
  results = [
    Result { gathering: "Thin Walls", ending: :bombshell },
    Result { gathering: "Dinner 17", ending: :together },
    Result { gathering: "Dinner 1", ending: :scene },
  ]
  for save in damaged_saves("results", results.map(reached => json.encode(reached))) {
    album = Progress.from_save(save.text) else Progress {}
    for at in save.intact { expect album.results.has(results[at]) }
  }
}
