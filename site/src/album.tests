import json
import test_tabs { BrowserTab, css, open_blank_tab, open_tab }
import ./playing { open_gathering, pick, pick_card, play }

with test_tabs

test "the album keeps the best result and every ending, and a reload goes on from there" {
  tab = open_tab("/")
  play(tab, [:whisper(:walter, :gran), :whisper(:walter, :june), :toast(:walter)])
  tab.click("Undo")
  play(tab, [:wait, :wait])
  tab.reload()
  expect tab.is_visible("Now: Sherry")
  tab.click("Gatherings")
  expect tab.count(css(".invitation:first-child .earned")) == 3
  expect tab.count(css(".invitation .earned")) == 3
  expect tab.is_visible("Endings found: 2 of 7")
  expect tab.texts(css("dl :not(.unseen) dt"))
    == ["The Elephant Takes Its Leave", "The Elephant Moves In"]
}

test "two tabs add to the same album" {
  (first, second) = (open_tab("/"), open_tab("/"))
  play(first, [:whisper(:walter, :gran)])
  play(second, [:whisper(:walter, :gran), :wait, :toast(:walter)])
  play(first, [:toast(:walter)])
  second.click("Gatherings")
  expect second.texts(css("dl :not(.unseen) dt")) == ["The Bombshell", "What Did I Miss?"]
}

test "changing gathering in the middle of a move leaves nothing behind" {
  tab = open_tab("/")
  open_gathering(tab, "Little Pitchers")
  pick_card(tab, :glance)
  pick(tab, :pip)
  open_gathering(tab, "Sunday Tea")
  expect tab.count(css(".eligible")) == 0 and tab.is_visible("Walter knows")
}

test "picking the gathering that's under way goes back to it" {
  tab = open_tab("/")
  play(tab, [:whisper(:walter, :gran), :wait])
  open_gathering(tab, "Sunday Tea")
  expect tab.is_visible("Now: Scones") and tab.is_enabled("Undo")
}

test "picking a gathering that has just ended begins it again" {
  tab = open_tab("/")
  play(tab, [:whisper(:walter, :gran), :toast(:walter)])
  open_gathering(tab, "Sunday Tea")
  expect tab.is_visible("Now: Coats off")
}

// Progress is saved under each gathering's title, so rewording one would lose what players earned.
test "an album that's already saved still shows every gathering's peanuts and every ending" {
  results = [
    `{"gathering":"Sunday Tea","ending":"unspoken"}`,
    `{"gathering":"Sunday Tea","ending":"together"}`,
    `{"gathering":"Thin Walls","ending":"together"}`,
    `{"gathering":"Everybody Knows","ending":"left_out"}`,
    `{"gathering":"Little Pitchers","ending":"blurted"}`,
    `{"gathering":"Vivian Drops In","ending":"bombshell"}`,
    `{"gathering":"Vivian Drops In","ending":"scene"}`,
    `{"gathering":"The Grapevine","ending":"cold_shoulder"}`,
    `{"gathering":"The Centenary","ending":"together"}`,
  ]

  tab = open_tab("/")
  tab.store(:local, "progress", `{"results":[` + results.join(",") + "]}")
  tab.reload()
  expect tab.is_visible("Now: Juice")
  tab.click("Gatherings")
  for at, peanuts in [3, 3, 1, 1, 2, 1, 3] {
    expect tab.count(css(".invitation:nth-child({at + 1}) .earned")) == peanuts
  }

  expect tab.is_visible("Endings found: 7 of 7")
}

test "a damaged save is an empty album" {
  tab = open_tab("/")
  tab.store(:local, "progress", "pickles")
  tab.reload()
  tab.click("Gatherings")
  expect tab.is_visible("Endings found: 0 of 7")
}

// Each gathering's peanuts, read from the open album.
fn peanuts_shown(tab: BrowserTab) -> List<Int> {
  List.filled_by(
    gatherings.all.size,
    at => tab.count(css(".invitation:nth-child({at + 1}) .earned")),
  )
}

test "one unreadable entry costs no other, even after the next ending is saved" {
  results = [
    `{"gathering":"Sunday Tea","ending":"together"}`,
    `{"gathering":"Thin Walls","ending":"pickles"}`,
    `{"gathering":"Everybody Knows","ending":"left_out"}`,
  ]

  tab = open_tab("/")
  tab.store(:local, "progress", `{"results":[` + results.join(",") + "]}")
  tab.reload()
  expect tab.is_visible("Now: Sherry")
  tab.click("Gatherings")
  expect peanuts_shown(tab) == [3, 0, 1, 0, 0, 0, 0] and tab.is_visible("Endings found: 2 of 7")
  tab.click("Close")

  play(tab, [:remark(:walter), :remark(:gran), :remark(:felix), :toast(:june)])
  tab.reload()
  tab.click("Gatherings")
  expect peanuts_shown(tab) == [3, 3, 1, 0, 0, 0, 0]
}

// A sound entry has the place of its gathering. The others are damaged in their values, their shape
// or their syntax.
type Place = Int where 0 <= it < 7
type Entry = sound(Place, Ending) | cut_short(Place, Ending, u8) | misspelled(Place) | other(u8)
type Entries = List<Entry> where it.size <= 8

const oddities: List<Text> = [
  "null",
  "7",
  "[]",
  "",
  "}]}",
  `"{"`,
  `{}`,
  `{"ending":"scene"}`,
  `{"gathering":7,"ending":"scene"}`,
  `{"gathering":"Sunday Tea","ending":{"together":[]}}`,
]

fn written(entry: Entry) -> Text {
  match entry {
    :sound(place, ending) =>
      json.fill(`{"gathering": ?, "ending": ?}`, gatherings.all[place].title, ending.name)
    :cut_short(place, ending, size) => {
      whole = written(:sound(place, ending))
      whole.first_bytes(Int(size) % whole.size)
    }
    :misspelled(place) => written(:sound(place, :together)).replace("together", "togther")
    :other(which) => oddities[Int(which) % oddities.size]
  }
}

test "the album has just the sound entries of a save, whatever is around them" (
  entries: Entries,
  is_closed: Bool,
) {
  set_time_limit(120s)
  var peanuts = List.filled(7, 0), seen = Set.of([Ending.unspoken])
  for entry in entries {
    :sound(place, ending) = entry else continue
    peanuts[place] = max(peanuts[place], ending.peanuts)
    _ = seen.add(ending)
  }

  text = `{"results":[` + entries.map(written).join(",") + (if is_closed { "]}" } else { "" })
  tab = open_blank_tab()
  tab.store(:local, "progress", text)
  tab.visit("/")
  open_gathering(tab, "Sunday Tea")
  play(tab, [:wait, :wait, :wait, :wait])
  tab.reload()
  tab.click("Gatherings")
  expect peanuts_shown(tab) == peanuts and tab.is_visible("Endings found: {seen.size} of 7")
}
