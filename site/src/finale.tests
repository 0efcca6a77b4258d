import test_tabs { css, open_tab }
import ./playing { ending_in, follow_hints_to_the_end, open_gathering, play }

with test_tabs

test "the best ending earns three peanuts, and leads on to the next gathering" {
  tab = open_tab("/")
  play(tab, [:whisper(:walter, :gran), :whisper(:walter, :june), :toast(:walter)])
  expect ending_in(tab) == "The Elephant Takes Its Leave"
  expect tab.count(css(".finale .earned")) == 3 and tab.count(css(".move")) == 0
  expect tab.count(css(".departing")) == 1 and tab.is_visible("SOLD")
  tab.click("Next: Thin Walls")
  expect tab.is_visible("Now: Sherry") and tab.is_disabled("Undo") and not tab.is_visible("SOLD")
}

test "an ending names whoever it went wrong for" {
  tab = open_tab("/")
  play(tab, [:whisper(:walter, :gran), :toast(:walter)])
  expect tab.has_text(css(".epilogue"), "Felix comes in afterward")
  expect tab.is_visible("Parlor, with 1-ton elephant")
  tab.click("Undo")
  play(tab, [:wait, :toast(:walter)])
  expect tab.has_text(css(".epilogue"), "nobody had warned June.")
  expect tab.count(css(".finale .earned")) == 2 and tab.count(css(".of-june .shocked")) == 1
  tab.click("Play it again")
  play(tab, [:whisper(:walter, :june), :wait, :toast(:walter)])
  expect tab.has_text(css(".epilogue"), "Gran turns out to have heard last.")
  expect tab.count(css(".finale .earned")) == 1 and tab.count(css(".of-gran .cross")) == 1
}

test "a lesser ending says how to do better, and winning the last of the seven says where to look" {
  set_time_limit(120s)
  tab = open_tab("/")
  play(tab, [:whisper(:walter, :gran), :wait, :toast(:walter)])
  expect ending_in(tab) == "The Bombshell"
  expect tab.texts(css(".finale small")) == [
    "For three peanuts: A toast to the whole family, when they all know already and nobody proud heard last.",
  ]

  open_gathering(tab, "The Centenary")
  follow_hints_to_the_end(tab)
  expect tab.texts(css(".finale small"))
    == ["That was the last of the seven. Look under Gatherings for any endings that you missed."]
}

test "if nobody speaks, the elephant stays" {
  tab = open_tab("/")
  play(tab, [:wait, :wait, :wait, :wait])
  expect ending_in(tab) == "The Elephant Moves In"
  expect tab.count(css(".finale .earned")) == 0 and tab.is_visible("Parlor, with 2-ton elephant")
}

test "a game can be finished when there's no room to save it" {
  tab = open_tab("/")
  tab.set_storage_full(true)
  play(tab, [:whisper(:walter, :gran), :toast(:walter)])
  expect ending_in(tab) == "What Did I Miss?"
}

test "The Scene doesn't say that nobody came to Vivian when Walter just did" {
  tab = open_tab("/")
  open_gathering(tab, "Vivian Drops In")
  play(tab, [:whisper(:walter, :felix), :remark(:felix), :glance(:walter, :vivian)])
  expect tab.texts(css(".epilogue")) == [
    "Vivian has worked out that others knew, and that nobody has taken her into their confidence. She gives the performance of her career, with props.",
  ]
}
