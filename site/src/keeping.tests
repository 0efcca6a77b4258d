import test_tabs { BrowserTab, css, open_tab }
import ./playing { open_gathering, pick, pick_card, play }

with test_tabs

fn expect_position(tab: BrowserTab, course: Str, tons: Int) {
  expect tab.is_visible("Now: {course}") and tab.is_visible("Parlor, with {tons}-ton elephant")
}

test "each gathering keeps its own game, and Restart clears only one" {
  tab = open_tab("/")
  play(tab, [:whisper(:walter, :gran)])
  open_gathering(tab, "Thin Walls")
  play(tab, [:remark(:walter)])
  open_gathering(tab, "Sunday Tea")
  expect_position(tab, "Tea", 3)
  expect tab.texts(css(".is-whisper .left")) == ["1 left"]
  tab.click("Restart")
  tab.reload()
  expect_position(tab, "Coats off", 2)
  open_gathering(tab, "Thin Walls")
  expect_position(tab, "Soup", 3)
  expect tab.texts(css(".is-remark .left")) == ["2 left"]
}

test "Next brings back the next gathering's game" {
  tab = open_tab("/")
  open_gathering(tab, "Thin Walls")
  play(tab, [:remark(:walter)])
  open_gathering(tab, "Sunday Tea")
  play(tab, [:wait, :wait, :wait, :wait])
  tab.click("Next: Thin Walls")
  expect_position(tab, "Soup", 3)
  expect tab.count(css(".diary li")) == 1 and tab.is_enabled("Undo")
}

test "a kept game that's damaged or isn't allowed begins again, and nothing else is lost" {
  centenary = each(
    `{"gathering":"The Centenary","moves":[{"whisper":["june","walter"]}]}`,
    `{"gathering":"The Centenary","moves":[{"whisper":["walter","june"]},{"remark":"felix"}]}`,
    `{"gathering":"The Centenary","moves":["wait","pickles"]}`,
    `{"gathering":"The Centenary","moves":["wait",{"whis`,
  )
  thin_walls = `{"gathering":"Thin Walls","moves":[{"remark":"walter"}]}`
  tab = open_tab("/")
  tab.store(:local, "progress", `{"results":[{"gathering":"Sunday Tea","ending":"together"}]}`)
  tab.store(:local, "games", `{"games":[` + centenary + "," + thin_walls + "]}")
  tab.reload()
  open_gathering(tab, "The Centenary")
  expect_position(tab, "Arrivals", 1)
  expect tab.is_disabled("Undo")

  play(tab, [:wait])
  tab.reload()
  open_gathering(tab, "Thin Walls")
  expect_position(tab, "Soup", 3)
  open_gathering(tab, "The Centenary")
  expect_position(tab, "Gherkins", 1)
  tab.click("Gatherings")
  expect tab.count(css(".invitation:first-child .earned")) == 3
}

test "neither a card that's only been picked up nor a hint is kept" {
  tab = open_tab("/")
  play(tab, [:wait])
  as_left = tab.screen()
  tab.click("Hint")
  pick_card(tab, :whisper)
  pick(tab, :walter)
  if each(true, false) {
    tab.reload()
  } else {
    open_gathering(tab, "Thin Walls")
    open_gathering(tab, "Sunday Tea")
  }

  expect tab.screen() == as_left
}

test "a look at another gathering costs no moves, even with no room to save them" {
  tab = open_tab("/")
  tab.set_storage_full(true)
  play(tab, [:whisper(:walter, :gran)])
  open_gathering(tab, "Thin Walls")
  play(tab, [:remark(:walter)])
  open_gathering(tab, "Sunday Tea")
  expect_position(tab, "Tea", 3)
}

test "a tab that makes no move in a gathering leaves another tab's game of it alone" {
  (first, second) = (open_tab("/"), open_tab("/"))
  play(first, [:whisper(:walter, :gran)])
  second.press("u")
  open_gathering(second, "Thin Walls")
  play(second, [:remark(:walter)])
  open_gathering(second, "Sunday Tea")
  expect_position(second, "Tea", 3)
  play(first, [:wait])
  open_gathering(first, "Thin Walls")
  expect_position(first, "Soup", 3)
}
