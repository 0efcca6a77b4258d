// Finding and playing invitations on the page.
import json
import test_tabs { BrowserTab, css, open_tab }
import ./gatherings
import ./invitations { Kind }
import ./playing { follow_hints_to_the_end, open_gathering, play, title_on_screen }
import ./progress { Progress, Result }

with test_tabs

fn won(titles: [Text]) -> List<Result> {
  titles.map(gathering => Result { gathering, ending: :together })
}

fn the_seven_won() -> List<Result> { won(gatherings.all.map(it => it.title)) }

fn open_with(results: [Result]) -> BrowserTab {
  tab = open_tab("/")
  tab.store(:local, "progress", json.encode(Progress { results }))
  tab.reload()
  tab
}

fn expect_offers(tab: BrowserTab, offers: [Text], counts: [Int]) {
  expect tab.texts(css(".offer b")) == offers
  expect tab.texts(css(".offer p")) == [
    "Suppers won: {counts[0]} of 999",
    "Dinners won: {counts[1]} of 999",
    "Banquets won: {counts[2]} of 999",
  ]
}

test "winning Supper 1 is counted, and leads on to Supper 2" {
  tab = open_tab("/")
  tab.click("Gatherings")
  expect_offers(tab, ["Supper 1", "Dinner 1", "Banquet 1"], [0, 0, 0])
  tab.click(css(".offer button", showing: "Supper 1"))
  expect title_on_screen(tab) == "Supper 1" and tab.count(css(".intro .earned")) == 0
  follow_hints_to_the_end(tab)
  expect tab.texts(css(".finale h2")) == ["The Elephant Takes Its Leave"]
  expect tab.count(css(".intro .earned")) == 3
  tab.click("Undo")
  expect tab.texts(css(".move .left")) == ["0 left", "0 left", "0 left"]
  follow_hints_to_the_end(tab)
  tab.click("Next: Supper 2")
  expect title_on_screen(tab) == "Supper 2"

  tab.reload()
  expect title_on_screen(tab) == "Sunday Tea" and tab.count(css(".intro .peanuts")) == 0
  tab.click("Gatherings")
  expect_offers(tab, ["Supper 2", "Dinner 1", "Banquet 1"], [1, 0, 0])
  expect tab.is_visible("Endings found: 1 of 7") and tab.count(css(".invitation .earned")) == 0
}

test "after the seven, the page and Next lead to the lowest Supper that isn't won" {
  tab = open_with(
    the_seven_won()
      + won(["Supper 1", "Supper 2", "Supper 4", "Supper 1000"])
      + [Result { gathering: "Supper 3", ending: :left_out }]
  )
  expect title_on_screen(tab) == "Supper 3" and tab.count(css(".intro .earned")) == 1
  tab.click("Gatherings")
  expect_offers(tab, ["Supper 3", "Dinner 1", "Banquet 1"], [3, 0, 0])
  expect tab.count(css(".offer .earned")) == 1
  tab.click(css(".invitation", showing: "The Centenary"))
  follow_hints_to_the_end(tab)
  tab.click("Next: Supper 3")
  follow_hints_to_the_end(tab)
  expect tab.is_visible("Next: Supper 4")
  tab.click("Gatherings")
  expect_offers(tab, ["Supper 5", "Dinner 1", "Banquet 1"], [4, 0, 0])
  expect (tab.stored(:local, "progress") else "").contains("Supper 1000")
}

test "once every invitation is won, the album offers the first of each kind" {
  everything = Kind.all.flat_map(kind => kind.invitations().map(it => it.title()))
  tab = open_with(the_seven_won() + won(everything))
  expect title_on_screen(tab) == "Supper 1"
  tab.click("Gatherings")
  expect_offers(tab, ["Supper 1", "Dinner 1", "Banquet 1"], [999, 999, 999])
}

test "a half-played game comes before the Supper that's offered" {
  title = each("Thin Walls", "Banquet 1")
  tab = open_with(the_seven_won())
  open_gathering(tab, title)
  play(tab, [:wait])
  tab.reload()
  expect title_on_screen(tab) == title and tab.is_enabled("Undo")
  tab.click("Restart")
  tab.reload()
  expect title_on_screen(tab) == "Supper 1"
}
