// Steps that the page tests share.
import test_tabs { BrowserTab, css }
import ./family { Person }
import ./moves { Card, Move }

pub fn pick_card(tab: BrowserTab, card: Card) { tab.click(css(".move.is-{card.name}")) }

pub fn pick(tab: BrowserTab, person: Person) { tab.click(css(".relative.of-{person.name} button")) }

pub fn play(tab: BrowserTab, steps: [Move]) {
  for move in steps {
    pick_card(tab, move.card())
    for person in move.people() { pick(tab, person) }
  }
}

pub fn open_gathering(tab: BrowserTab, title: Str) {
  tab.click("Gatherings")
  tab.click(css(".invitation", showing: title))
}
