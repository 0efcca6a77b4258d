import test_tabs { css, open_tab, wait }
import ./playing { open_gathering, pick_card, play }

with test_tabs

test "the page stays at Arrivals while Walter whispers to June, and then all of it moves on" {
  tab = open_tab("/")
  open_gathering(tab, "The Centenary")
  play(tab, [:whisper(:walter, :june)])
  wait(1s)
  expect tab.is_visible("Walter, in the parlor") and tab.is_visible("Now: Arrivals")
  expect tab.texts(css(".nerve")) == ["Not ready: 1 of 3"]
  expect tab.texts(css(".relative:has(.glass) .name")) == ["Walter"]
  expect tab.texts(css(".met")).has("Someone dares to toast")

  match each(0..3) {
    0 => wait(2s)
    1 => pick_card(tab, :glance)
    else => tab.click("Hint")
  }

  expect tab.is_visible("Walter, on the porch") and tab.is_visible("Now: Gherkins")
  expect tab.texts(css(".nerve")) == ["Not ready: 0 of 3"]
  expect tab.count(css(".glass")) == 0 and tab.count(css(".speech")) == 0
  expect not tab.texts(css(".met")).has("Someone dares to toast")
}
