import test_tabs { css, open_tab, role }
import ./playing { open_gathering, pick, play }

with test_tabs

test "the bubbles nest three deep, and differ from one head to the next" {
  tab = open_tab("/")
  play(tab, [:whisper(:walter, :gran), :whisper(:gran, :june)])
  expect tab.texts(css(".first > p")) == ["June knows"]
  expect tab.texts(css(".second > p")) == ["that Gran knows"]
  expect tab.texts(css(".third")) == ["that June knows"]

  // Walter saw the second whisper.
  tab.click(role(:tab, "Walter"))
  expect tab.texts(css(".second > p")) == ["that June knows", "that Gran knows"]
  expect tab.texts(css(".second.of-june .third")) == ["that Gran knows"]
  expect tab.texts(css(".second.of-gran .third")) == ["that Walter knows", "that June knows"]
  expect tab.texts(css(".second.of-gran .third.fresh")) == ["that June knows"]

  pick(tab, :felix)
  expect tab.texts(css(".first > p"))
    == ["Felix knows", "…and can’t tell whether anyone else does."]
}

test "only those who know have a bubble over their head" {
  tab = open_tab("/")
  play(tab, [:wait, :wait, :whisper(:walter, :gran)])
  expect tab.count(css(".glimpse")) == 3 and tab.count(css(".relative.of-june .glimpse")) == 0
  expect tab.count(css(".relative.of-felix .glimpse .cameo")) == 2
  expect tab.attribute(css(".relative.of-gran .glimpse span + span"), "data-tip")
    == "Gran knows that Walter knows"
}

test "the panel says how near each relative is to speaking, and who is slighted" {
  tab = open_tab("/")
  expect tab.texts(css(".nerve")) == ["Not ready: 0 of 1"] and tab.count(css(".vacancy")) == 1
  play(tab, [:whisper(:walter, :june)])
  expect tab.texts(css(".nerve")) == ["Not ready: 1 of 2"]
  pick(tab, :walter)
  expect tab.texts(css(".nerve")) == ["Ready to speak"] and tab.count(css(".nerve .of-june")) == 1
  expect tab.texts(css(".relative:has(.glass) .name")) == ["Walter"]
  pick(tab, :felix)
  expect tab.texts(css(".nerve")) == ["Has nobody to toast"]
  pick(tab, :gran)
  expect tab.is_visible("Gran has no idea") and tab.is_visible("Proud.")
  play(tab, [:whisper(:walter, :gran)])
  expect tab.texts(css(".quirk")) == ["Slighted. She was the last to hear."]
}

test "one whisper settles Vivian, however much she finds out" {
  tab = open_tab("/")
  open_gathering(tab, "The Grapevine")
  play(tab, [:whisper(:felix, :walter), :whisper(:felix, :vivian)])
  expect tab.texts(css(".second > p")) == ["that Walter knows", "that Felix knows"]
  expect tab.texts(css(".nerve")) == ["Has an ally, and will behave"]
}
