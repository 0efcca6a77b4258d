import test_tabs { css, open_tab, wait }
import ./playing { diary_in, ending_in, open_gathering, pick, pick_card, play, prompt_in }

with test_tabs

test "the diary tells what each move did" {
  tab = open_tab("/")
  play(tab, [:toast(:walter), :whisper(:walter, :gran), :whisper(:gran, :felix)])
  expect tab.is_visible("This is your last move.")
  play(tab, [:toast(:walter)])
  expect diary_in(tab) == [
    "Coats off. Walter taps a glass, looks from face to face, and drinks to the new gutters.",
    "Tea. Walter whispers to Gran, who had no idea. They’re allies now.",
    "Scones. Gran whispers to Felix, who knew already. They’re allies now. Walter notices, and can tell what it’s about.",
    "Goodbyes. Walter taps a glass, and says it out loud.",
  ]
  expect tab.texts(css(".speech")) == ["Everyone: I’m selling the business."]
}

test "people walk on once a move has played out, or as soon as the next one is begun" {
  tab = open_tab("/")
  play(tab, [:whisper(:walter, :gran)])
  expect tab.texts(css(".of-walter .speech")) == ["Psst. About the firm…"]
  expect tab.texts(css(".of-gran .reaction")) == ["!"] and tab.count(css(".reaction")) == 1
  expect tab.is_visible("Felix, on the porch")
  if each(true, false) { wait(3s) } else { pick_card(tab, :whisper) }
  expect tab.is_visible("Felix, in the kitchen") and tab.count(css(".speech")) == 0
}

test "a toast that comes to nothing has a pause, and a wait has none" {
  tab = open_tab("/")
  play(tab, [:toast(:walter)])
  expect tab.is_visible("Now: Coats off")
  expect tab.texts(css(".of-walter .speech")) == ["To… er… the new gutters!"]
  wait(3s)
  expect tab.is_visible("Now: Tea")
  play(tab, [:wait])
  expect tab.is_visible("Now: Scones") and tab.count(css(".speech")) == 0
}

test "Undo stops a move that's still playing out" {
  tab = open_tab("/")
  play(tab, [:whisper(:walter, :gran)])
  tab.click("Undo")
  expect tab.count(css(".speech")) == 0 and diary_in(tab).is_empty()
  wait(3s)
  expect tab.is_visible("Felix, on the porch")
}

test "a glance is missed, caught or shared, by what each of the two knows" {
  tab = open_tab("/")
  open_gathering(tab, "Little Pitchers")
  play(tab, [:glance(:walter, :june)])
  expect prompt_in(tab) == "Walter gives June a meaningful look. June recommends eye drops."
  open_gathering(tab, "Everybody Knows")
  play(tab, [:glance(:walter, :june), :glance(:june, :walter)])
  expect diary_in(tab) == [
    "Juice. Walter gives June a meaningful look. June understands it, but Walter can’t be sure of that.",
    "Eggs. June holds Walter’s eye, knowing that Walter knows. They’re allies now.",
  ]
}

test "Felix's gossip is too much for Pip" {
  tab = open_tab("/")
  open_gathering(tab, "The Grapevine")
  play(tab, [:whisper(:felix, :walter), :whisper(:felix, :vivian), :wait, :whisper(:felix, :pip)])
  expect diary_in(tab).last()
    == "Cheese. Felix whispers to Pip, who had no idea. They’re allies now. Felix adds that Walter and Vivian know too. Vivian notices, and can tell what it’s about. Then Pip can hold it in no longer."
  expect ending_in(tab) == "Out of the Mouths of Babes"
  expect tab.count(css(".glass")) == 0
}

test "Vivian makes a scene on finding a second person who knows" {
  tab = open_tab("/")
  open_gathering(tab, "Vivian Drops In")
  play(tab, [:wait, :wait, :remark(:walter)])
  expect prompt_in(tab)
    == "Walter mutters a little too loudly. June, Gran and Vivian pretend not to have heard."
  pick(tab, :vivian)
  expect tab.texts(css(".nerve")) == ["Holding it in: 1 of 2"]
  play(tab, [:glance(:june, :vivian)])
  expect ending_in(tab) == "The Scene"
}
