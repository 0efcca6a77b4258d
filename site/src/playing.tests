// What the page tests share: steps to take, and then ways to read the page.
import test_tabs { BoundingBox, BrowserTab, css, role, wait }
import ./family { Person }
import ./moves { Card, Move }
import ./prompts
import ./samples { every_move }

pub fn pick_card(tab: BrowserTab, card: Card) { tab.click(css(".move.is-{card.name}")) }

pub fn pick(tab: BrowserTab, person: Person) { tab.click(css(".relative.of-{person.name} button")) }

pub fn play(tab: BrowserTab, steps: [Move]) {
  for move in steps {
    pick_card(tab, move.card())
    for person in move.people() { pick(tab, person) }
  }
}

pub fn undo(tab: BrowserTab, count: Int) {
  for _ in 0..count { tab.click("Undo") }
}

pub fn open_gathering(tab: BrowserTab, title: Str) {
  tab.click("Gatherings")
  tab.click(css(".tile", showing: title))
}

pub fn type_invitation(tab: BrowserTab, kind: Str, number: Str) {
  tab.click("Gatherings")
  tab.type("Kind", kind)
  tab.type("Number", number)
  tab.click("Open")
}

// Asks for a hint, and makes the move that it names.
pub fn follow_hint(tab: BrowserTab) {
  tab.click("Hint")
  murmured = tab.texts(css(".prompt strong"))
  move = every_move.first_where(it => murmured == ["“{prompts.murmur(:play(it))}”"])
  play(tab, [move else panic("the hint names no move")])
}

pub fn follow_hints_to_the_end(tab: BrowserTab) {
  while not has_ended(tab) { follow_hint(tab) }
}

pub fn title_on_screen(tab: BrowserTab) -> Text {
  tab.texts(css(".intro strong")).join("").replace(".", "")
}

pub fn prompt_in(tab: BrowserTab) -> Text { text_if_shown(tab, ".prompt") }

pub fn diary_in(tab: BrowserTab) -> List<Text> { tab.texts(css(".diary li")) }

pub fn ending_in(tab: BrowserTab) -> Text { text_if_shown(tab, ".finale h2") }

pub fn has_ended(tab: BrowserTab) -> Bool { not ending_in(tab).is_empty() }

// The words of something that the page shows once, or "" while it doesn't.
fn text_if_shown(tab: BrowserTab, selector: Str) -> Text {
  found = tab.texts(css(selector))
  expect found.size <= 1
  found.join("")
}

pub fn expect_position(tab: BrowserTab, course: Str, tons: Int) {
  expect tab.is_visible("Now: {course}") and tab.is_visible("Parlor, with {tons}-ton elephant")
}

// What the page shows with each guest's thoughts open in turn.
pub fn whole_picture(tab: BrowserTab, guests: [Person]) -> List<Text> {
  wait(3s)
  var screens = List<Text>()
  for guest in guests {
    tab.click(role(:tab, guest.title))
    screens.push(tab.screen())
  }

  screens
}

pub fn is_within(inner: BoundingBox, outer: BoundingBox) -> Bool {
  outer.x <= inner.x
    and outer.y <= inner.y
    and inner.x + inner.width <= outer.x + outer.width
    and inner.y + inner.height <= outer.y + outer.height
}
