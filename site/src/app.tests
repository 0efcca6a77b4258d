import test_tabs { css, open_tab }
import ./playing { pick, pick_card, play }

with test_tabs

test "the first gathering opens with everyone in their place" {
  tab = open_tab("/")
  expect tab.texts(css(".relative.in-parlor .name")) == ["Walter", "June", "Gran"]
  expect tab.texts(css(".relative.in-porch .name")) == ["Felix"]
  expect tab.is_visible("Parlor, with 2-ton elephant")
}

test "a whisper uses up a card and a course, and feeds the elephant" {
  tab = open_tab("/")
  play(tab, [:whisper(:walter, :gran)])
  expect tab.texts(css(".move .left")) == ["1 left"]
  expect tab.texts(css(".course")) == ["Coats off", "Now: Tea", "Scones", "Goodbyes"]
  expect tab.is_visible("Parlor, with 3-ton elephant")
  play(tab, [:whisper(:walter, :gran)])
  expect tab.is_disabled(css(".move.is-whisper")) and tab.is_visible("Parlor, with 3-ton elephant")
}

test "the timetable says who will be where" {
  tab = open_tab("/")
  expect tab.attribute(css("li:nth-child(2) .kitchen"), "aria-label") == "Kitchen: Felix"
  expect tab.attribute(css("li:nth-child(2) .porch"), "aria-label") == "Porch: nobody"
  expect tab.count(css("li:nth-child(3) .parlor .cameo")) == 4
}

test "those who can take part light up, and picking anyone else says why not" {
  tab = open_tab("/")
  pick_card(tab, :whisper)
  expect tab.texts(css(".eligible .name")) == ["Walter"]
  pick(tab, :june)
  expect tab.is_visible("June doesn’t know the secret yet.")
  pick(tab, :felix)
  expect tab.is_visible("Felix has nobody near enough.")
  pick(tab, :walter)
  expect tab.texts(css(".eligible .name")) == ["June", "Gran"]
  pick(tab, :felix)
  expect tab.texts(css(".prompt strong")) == ["Felix is too far away.", "Walter whispers to whom?"]
  expect tab.texts(css(".move .left")) == ["2 left"]
}

test "a move that's half made can be dropped in several ways" {
  tab = open_tab("/")
  play(tab, [:wait])
  pick_card(tab, :whisper)
  pick(tab, :walter)
  expect tab.texts(css(".chosen .name")) == ["Walter"]
  match each(0..5) {
    0 => pick(tab, :walter)
    1 => pick_card(tab, :whisper)
    2 => pick_card(tab, :toast)
    3 => tab.click("Undo")
    else => tab.click("Restart")
  }

  expect tab.count(css(".chosen")) == 0 and tab.texts(css(".move .left")) == ["2 left"]
}

test "Undo takes back one move, and Restart all of them" {
  tab = open_tab("/")
  play(tab, [:whisper(:walter, :gran), :wait, :whisper(:walter, :june)])
  tab.click("Undo")
  expect tab.is_visible("Now: Scones") and tab.is_visible("Parlor, with 3-ton elephant")
  tab.click("Restart")
  expect tab.is_visible("Now: Coats off") and tab.is_disabled("Undo")
}
