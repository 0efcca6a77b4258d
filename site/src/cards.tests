// What the prompt says when a card, a hint, a refused Redo and the pause meet.
import test_tabs { css, open_tab }
import ./playing {
  diary_in, ending_in, has_ended, pick_card, play, prompt_in, type_invitation, undo,
}

with test_tabs

test "a card covers a hint until it's put back" {
  tab = open_tab("/")
  tab.click("Hint")
  pick_card(tab, :whisper)
  expect prompt_in(tab).starts_with("Who whispers?")
  pick_card(tab, :whisper)
  expect prompt_in(tab) == "The elephant murmurs: “Have Walter whisper to Gran.”"
}

test "a card covers a refused Redo, which takes turns with a hint" {
  refusal = "Can’t redo “Have Gran whisper to June.” Gran doesn’t know the secret yet."
  tab = open_tab("/")
  play(tab, [:whisper(:walter, :gran), :whisper(:gran, :june)])
  undo(tab, 2)
  play(tab, [:whisper(:walter, :june)])
  tab.click("Redo")
  expect prompt_in(tab) == refusal
  pick_card(tab, :toast)
  expect prompt_in(tab).starts_with("Who raises a glass?")
  pick_card(tab, :toast)
  expect prompt_in(tab) == refusal
  tab.click("Hint")
  expect prompt_in(tab)
    == "The elephant murmurs: “There’s no way to three peanuts from here. Undo a move, and ask me again.”"
  tab.click("Redo")
  expect prompt_in(tab) == refusal and tab.is_visible("Now: Tea")
}

test "the key for a card that has run out doesn't end the pause, but does put back another card" {
  tab = open_tab("/")
  play(tab, [:whisper(:walter, :gran), :whisper(:walter, :june)])
  tab.press("w")
  expect tab.is_visible("Now: Tea")
  pick_card(tab, :toast)
  expect tab.is_visible("Now: Scones") and tab.is_visible("Who raises a glass?")
  expect tab.texts(css(".move[aria-pressed=true] b")) == ["Toast"]
  tab.press("w")
  expect tab.count(css(".move[aria-pressed=true]")) == 0
  expect prompt_in(tab).starts_with("Walter whispers to June")
}

test "a card or a hint only ends the pause, if Vivian has spoken as the next course began" {
  tab = open_tab("/")
  type_invitation(tab, "Supper", "72")
  play(tab, [:remark(:gran), :glance(:walter, :vivian)])
  expect tab.texts(css(".speech")) == ["Ahem."] and not has_ended(tab)
  if each(true, false) { tab.click("Hint") } else { pick_card(tab, each(Card.toast, :wait)) }
  expect ending_in(tab) == "The Scene" and tab.is_visible("Now: Charades")
  expect diary_in(tab).size == 3 and tab.count(css(".eligible")) == 0
}
