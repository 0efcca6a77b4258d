import test_tabs { css, open_tab, wait }
import ./playing { play }

test "the goals are ticked and unticked as the evening goes" with test_tabs {
  tab = open_tab("/")
  expect tab.texts(css(".met")) == ["Nobody is slighted"]
  play(tab, [:whisper(:walter, :june)])
  expect tab.texts(css(".met")) == ["Nobody is slighted", "Someone dares to toast"]
  play(tab, [:whisper(:walter, :gran)])
  expect tab.texts(css(".met")) == ["Everyone knows", "Someone dares to toast"]
  wait(3s)
  expect tab.texts(css(".met"))
    == ["Everyone knows", "All are in one room", "Someone dares to toast"]
}
