// Finding and playing invitations on the page.
import json
import test_tabs { BrowserTab, css, open_tab, wait }
import ./family { Person }
import ./gatherings
import ./invitations { Invitation, Kind }
import ./playing {
  ending_in, follow_hint, follow_hints_to_the_end, open_gathering, play, title_on_screen,
  type_invitation,
}
import ./progress { Progress, Result }
import ./shelf { KeptGame, Shelf }

with test_tabs

fn won(titles: [Text]) -> List<Result> {
  titles.map(gathering => Result { gathering, ending: :together })
}

fn the_seven_won() -> List<Result> { won(gatherings.the_seven.map(it => it.title)) }

fn open_with(results: [Result]) -> BrowserTab {
  tab = open_tab("/")
  tab.store(:local, "progress", json.encode(Progress { results }))
  tab.reload()
  tab
}

fn expect_offers(tab: BrowserTab, offers: [Text], counts: [Int]) {
  expect tab.texts(css(".offer b")) == offers
  expect tab.texts(css(".offer p")) == [
    "Suppers won: {counts[0]} of 999",
    "Dinners won: {counts[1]} of 999",
    "Banquets won: {counts[2]} of 999",
  ]
}

test "winning Supper 1 is counted, and leads on to Supper 2" {
  set_time_limit(120s)
  tab = open_tab("/")
  tab.click("Gatherings")
  expect_offers(tab, ["Supper 1", "Dinner 1", "Banquet 1"], [0, 0, 0])
  tab.click(css(".offer button", showing: "Supper 1"))
  expect title_on_screen(tab) == "Supper 1" and tab.count(css(".intro .earned")) == 0
  follow_hints_to_the_end(tab)
  expect ending_in(tab) == "The Elephant Takes Its Leave"
  expect tab.count(css(".intro .earned")) == 3
  tab.click("Undo")
  expect tab.texts(css(".move .left")) == ["0 left", "0 left", "0 left"]
  follow_hints_to_the_end(tab)
  tab.click("Next: Supper 2")
  expect title_on_screen(tab) == "Supper 2"

  tab.reload()
  expect title_on_screen(tab) == "Sunday Tea" and tab.count(css(".intro .peanuts")) == 0
  tab.click("Gatherings")
  expect_offers(tab, ["Supper 2", "Dinner 1", "Banquet 1"], [1, 0, 0])
  expect tab.is_visible("Endings found: 1 of 7") and tab.count(css(".tile .earned")) == 0
}

test "after the seven, the page and Next lead to the lowest Supper that isn't won" {
  set_time_limit(120s)
  tab = open_with(
    the_seven_won()
      + won(["Supper 1", "Supper 2", "Supper 4", "Supper 1000"])
      + [Result { gathering: "Supper 3", ending: :left_out }]
  )
  expect title_on_screen(tab) == "Supper 3" and tab.count(css(".intro .earned")) == 1
  tab.click("Gatherings")
  expect_offers(tab, ["Supper 3", "Dinner 1", "Banquet 1"], [3, 0, 0])
  expect tab.count(css(".offer .earned")) == 1
  tab.click(css(".tile", showing: "The Centenary"))
  follow_hints_to_the_end(tab)
  tab.click("Next: Supper 3")
  follow_hints_to_the_end(tab)
  expect tab.is_visible("Next: Supper 4")
  tab.click("Gatherings")
  expect_offers(tab, ["Supper 5", "Dinner 1", "Banquet 1"], [4, 0, 0])
  expect (tab.stored(:local, "progress") else "").contains("Supper 1000")
}

test "once every invitation is won, the album offers the first of each kind" {
  everything = Kind.all.flat_map(kind => kind.invitations().map(it => it.title()))
  tab = open_with(the_seven_won() + won(everything))
  expect title_on_screen(tab) == "Supper 1"
  tab.click("Gatherings")
  expect_offers(tab, ["Supper 1", "Dinner 1", "Banquet 1"], [999, 999, 999])
}

test "a half-played game comes before the Supper that's offered" {
  title = each("Thin Walls", "Banquet 1")
  tab = open_with(the_seven_won())
  open_gathering(tab, title)
  play(tab, [:wait])
  tab.reload()
  expect title_on_screen(tab) == title and tab.is_enabled("Undo")
  tab.click("Restart")
  tab.reload()
  expect title_on_screen(tab) == "Supper 1"
}

test "Dinner 17 opens by its number, and is the same whatever was played before" {
  set_time_limit(120s)
  tab = open_tab("/")
  type_invitation(tab, "Dinner", " 017 ")
  expect title_on_screen(tab) == "Dinner 17" and tab.count(css("dialog")) == 0
  guests = tab.texts(css(".relative .name"))
  expect guests.size == 5 and guests.has("Walter") and tab.count(css(".course")) == 5
  cards = tab.texts(css(".move .left")).sum(left => left[..1].to_int() else panic("no count"))
  expect cards is 3 | 4
  named = Person.all.count(person => tab.has_text(css(".intro"), person.title))
  expect tab.is_visible("Parlor, with {named}-ton elephant")

  other = open_tab("/", browser: "another")
  for (kind, number) in [("Banquet", "3"), ("Dinner", "16")] {
    type_invitation(other, kind, number)
    follow_hints_to_the_end(other)
  }

  other.click("Next: Dinner 17")
  wait(3s)
  expect other.screen() == tab.screen()
}

// The other tests of dealing run as native code, and the page is JavaScript.
test "the page deals an invitation just as the tests do" {
  invitation = Invitation { kind: each(Kind.all), number: each(1, 999) }
  gathering = invitation.gathering()
  tab = open_tab("/")
  type_invitation(tab, invitation.kind.title, "{invitation.number}")
  expect tab.has_text(css(".intro"), gathering.intro)
  expect tab.texts(css(".relative .name")) == gathering.guests.map(guest => copy guest.title)
  for at, course in gathering.courses {
    place = ".timetable li:nth-child({at + 1})"
    expect tab.has_text(css("{place} .course"), course.title)
    for guest in gathering.guests {
      expect tab.count(css("{place} .{course.room_of(guest).name} .of-{guest.name}")) == 1
    }
  }
}

test "a number that's no invitation's is refused beside the field, and the game stays" {
  set_time_limit(120s)
  tab = open_tab("/")
  play(tab, [:whisper(:walter, :gran)])
  tab.click("Gatherings")
  tab.type("Kind", "Supper")
  for typed in ["0", "1000", "-3", "2.5", "1e2", "ten", ""] {
    tab.type("Number", typed)
    expect tab.texts(css(".lookup [role=alert]")).join("") == ""
    tab.press_in("Number", "enter")
    expect tab.texts(css(".lookup [role=alert]")) == ["Type a whole number from 1 to 999."]
  }

  tab.press_in("Number", "u")  // Outside the album, this is Undo.
  tab.click("Close")
  wait(3s)
  expect title_on_screen(tab) == "Sunday Tea"
  expect tab.is_visible("Now: Tea") and tab.is_visible("Parlor, with 3-ton elephant")
}

test "a refusal is in view on a phone, though the field was at the foot of the screen" {
  set_time_limit(120s)
  tab = open_tab("/")
  tab.resize(390, 664)
  type_invitation(tab, "Supper", "0")
  album = tab.bounding_box(css("dialog"))
  refusal = tab.bounding_box(css(".lookup [role=alert]"))
  expect refusal.height > 0.0 and refusal.y + refusal.height <= album.y + album.height
}

fn half_played_in(tab: BrowserTab) -> List<Text> { tab.texts(css(".half-played button")) }

fn is_at_course(tab: BrowserTab, place: Int) -> Bool {
  tab.count(css(".timetable li:nth-child({place})[aria-current]")) == 1
}

test "half-played invitations are kept, listed in order and dropped once they're finished" {
  set_time_limit(120s)
  tab = open_tab("/")
  type_invitation(tab, "Banquet", "999")
  follow_hint(tab)
  follow_hint(tab)
  for number in ["40", "5"] {
    type_invitation(tab, "Supper", number)
    play(tab, [:wait])
  }

  tab.reload()
  expect title_on_screen(tab) == "Supper 5" and is_at_course(tab, 2)
  tab.click("Gatherings")
  expect half_played_in(tab) == ["Supper 5", "Supper 40", "Banquet 999"]
  tab.click(css(".half-played button", showing: "Banquet 999"))
  expect title_on_screen(tab) == "Banquet 999" and is_at_course(tab, 3)
  tab.click("Undo")
  tab.click("Undo")
  expect is_at_course(tab, 1) and tab.is_disabled("Undo")

  follow_hints_to_the_end(tab)
  expect tab.count(css(".finale .earned")) == 3
  expect tab.texts(css(".finale button")) == ["Play it again"]
  tab.click("Gatherings")
  expect half_played_in(tab) == ["Supper 5", "Supper 40"]
  expect_offers(tab, ["Supper 1", "Dinner 1", "Banquet 1"], [0, 0, 1])
}

test "a kept game with no gathering, or with a move that isn't allowed, is never opened or listed" {
  games = [
    `{"gathering":"Supper 1000","moves":["wait"]}`,
    `{"gathering":"Supper 02","moves":["wait"]}`,
    `{"gathering":"Dinner 9","moves":["wait"]}`,
    `{"gathering":"Dinner 9","moves":["wait","wait"]}`,
    `{"gathering":"Supper 3","moves":[{"whisper":["walter","walter"]}]}`,
    `{"gathering":"Supper 4","moves":["wait","wait","wait","wait"]}`,
    `{"gathering":"Supper 6","moves":[]}`,
    `{"gathering":"Thin Walls","moves":["wait"]}`,
  ]

  tab = open_with(
    won(["Supper 01", "Supper 0"]) + [Result { gathering: "Dinner 9", ending: :bombshell }]
  )
  tab.store(:local, "games", `{"games":[` + games.join(",") + "]}")
  tab.store(:session, "opened", json.encode(each("Supper 1000", "Supper 02", "Supper 3")))
  tab.reload()
  expect title_on_screen(tab) == "Sunday Tea"
  play(tab, [:wait])
  tab.click("Gatherings")
  expect half_played_in(tab) == ["Dinner 9"] and tab.count(css(".half-played .earned")) == 2
  expect_offers(tab, ["Supper 1", "Dinner 1", "Banquet 1"], [0, 0, 0])
  expect tab.is_visible("Endings found: 2 of 7")
  expect (tab.stored(:local, "games") else "").contains("Supper 1000")

  tab.store(:session, "opened", json.encode("Dinner 9"))
  tab.reload()
  expect title_on_screen(tab) == "Dinner 9" and is_at_course(tab, 2)
}

test "an open album follows another tab's invitations" {
  (first, second) = (open_tab("/"), open_tab("/"))
  first.click("Gatherings")
  expect not first.is_visible("Half played")
  open_gathering(second, "Supper 1")
  follow_hint(second)
  expect first.is_visible("Half played") and half_played_in(first) == ["Supper 1"]
  follow_hints_to_the_end(second)
  expect half_played_in(first) == []
  expect_offers(first, ["Supper 2", "Dinner 1", "Banquet 1"], [1, 0, 0])
}

test "the last of hundreds of half-played invitations can be reached" {
  set_time_limit(120s)
  games = Kind.dinner.invitations().map(it => KeptGame { gathering: it.title(), moves: [:wait] })
  tab = open_tab("/")
  tab.store(:local, "games", json.encode(Shelf { games: games.reversed() }))
  tab.click("Gatherings")
  expect half_played_in(tab)[..3] == ["Dinner 1", "Dinner 2", "Dinner 3"]
  tab.scroll_by(css(".half-played"), 0.0, 100_000.0)
  tab.click(css(".half-played button", showing: "Dinner 999"))
  expect title_on_screen(tab) == "Dinner 999" and is_at_course(tab, 2)
}
