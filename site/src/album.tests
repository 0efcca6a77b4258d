import test_tabs { BrowserTab, css, open_tab }
import ./playing { open_gathering, pick, pick_card, play }

with test_tabs

test "the album keeps the best result and every ending, and a reload goes on from there" {
  tab = open_tab("/")
  play(tab, [:whisper(:walter, :gran), :whisper(:walter, :june), :toast(:walter)])
  tab.click("Undo")
  play(tab, [:wait, :wait])
  tab.reload()
  expect tab.is_visible("Now: Sherry")
  tab.click("Gatherings")
  expect tab.count(css(".the-seven > :first-child .earned")) == 3
  expect tab.count(css(".tile .earned")) == 3
  expect tab.is_visible("Endings found: 2 of 7")
  expect tab.texts(css("dl :not(.unseen) dt"))
    == ["The Elephant Takes Its Leave", "The Elephant Moves In"]
}

test "two tabs add to the same album" {
  (first, second) = (open_tab("/"), open_tab("/"))
  play(first, [:whisper(:walter, :gran)])
  play(second, [:whisper(:walter, :gran), :wait, :toast(:walter)])
  play(first, [:toast(:walter)])
  second.click("Gatherings")
  expect second.texts(css("dl :not(.unseen) dt")) == ["The Bombshell", "What Did I Miss?"]
}

test "changing gathering in the middle of a move leaves nothing behind" {
  tab = open_tab("/")
  open_gathering(tab, "Little Pitchers")
  pick_card(tab, :glance)
  pick(tab, :pip)
  open_gathering(tab, "Sunday Tea")
  expect tab.count(css(".eligible")) == 0 and tab.is_visible("Walter knows")
}

test "picking the gathering that's under way goes back to it" {
  tab = open_tab("/")
  play(tab, [:whisper(:walter, :gran), :wait])
  open_gathering(tab, "Sunday Tea")
  expect tab.is_visible("Now: Scones") and tab.is_enabled("Undo")
}

test "picking a gathering that has just ended begins it again" {
  tab = open_tab("/")
  play(tab, [:whisper(:walter, :gran), :toast(:walter)])
  open_gathering(tab, "Sunday Tea")
  expect tab.is_visible("Now: Coats off")
}

// Progress is saved under each gathering's title, so rewording one would lose what players earned.
test "an album that's already saved still shows every gathering's peanuts and every ending" {
  results = [
    `{"gathering":"Sunday Tea","ending":"unspoken"}`,
    `{"gathering":"Sunday Tea","ending":"together"}`,
    `{"gathering":"Thin Walls","ending":"together"}`,
    `{"gathering":"Everybody Knows","ending":"left_out"}`,
    `{"gathering":"Little Pitchers","ending":"blurted"}`,
    `{"gathering":"Vivian Drops In","ending":"bombshell"}`,
    `{"gathering":"Vivian Drops In","ending":"scene"}`,
    `{"gathering":"The Grapevine","ending":"cold_shoulder"}`,
    `{"gathering":"The Centenary","ending":"together"}`,
  ]

  tab = open_tab("/")
  tab.store(:local, "progress", `{"results":[` + results.join(",") + "]}")
  tab.reload()
  expect tab.is_visible("Now: Juice")
  tab.click("Gatherings")
  for at, peanuts in [3, 3, 1, 1, 2, 1, 3] {
    expect tab.count(css(".the-seven > :nth-child({at + 1}) .earned")) == peanuts
  }

  expect tab.is_visible("Endings found: 7 of 7")
}

test "a damaged save is an empty album" {
  tab = open_tab("/")
  tab.store(:local, "progress", "pickles")
  tab.reload()
  tab.click("Gatherings")
  expect tab.is_visible("Endings found: 0 of 7")
}

// Each gathering's peanuts, read from the open album.
fn peanuts_shown(tab: BrowserTab) -> List<Int> {
  List.filled_by(
    gatherings.the_seven.size,
    at => tab.count(css(".the-seven > :nth-child({at + 1}) .earned")),
  )
}

test "one unreadable entry costs no other, even after the next ending is saved" {
  results = [
    `{"gathering":"Sunday Tea","ending":"together"}`,
    `{"gathering":"Thin Walls","ending":"pickles"}`,
    `{"gathering":"Everybody Knows","ending":"left_out"}`,
  ]

  tab = open_tab("/")
  tab.store(:local, "progress", `{"results":[` + results.join(",") + "]}")
  tab.reload()
  expect tab.is_visible("Now: Sherry")
  tab.click("Gatherings")
  expect peanuts_shown(tab) == [3, 0, 1, 0, 0, 0, 0] and tab.is_visible("Endings found: 2 of 7")
  tab.click("Close")

  play(tab, [:remark(:walter), :remark(:gran), :remark(:felix), :toast(:june)])
  tab.reload()
  tab.click("Gatherings")
  expect peanuts_shown(tab) == [3, 3, 1, 0, 0, 0, 0]
}

test "a save that was cut short still has its whole entries" {
  tab = open_tab("/")
  tab.store(:local, "progress", `{"results":[{"gathering":"Thin Walls","ending":"blurted"},{"gat`)
  tab.reload()
  play(tab, [:wait, :wait, :wait, :wait])
  tab.reload()
  tab.click("Gatherings")
  expect peanuts_shown(tab) == [0, 1, 0, 0, 0, 0, 0] and tab.is_visible("Endings found: 2 of 7")
}
