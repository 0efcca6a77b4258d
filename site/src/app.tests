import test_tabs { BrowserTab, css, open_tab, wait }
import ./playing {
  diary_in, ending_in, expect_position, open_gathering, pick, pick_card, play, prompt_in, undo,
}

with test_tabs

test "the first gathering opens with everyone in their place" {
  tab = open_tab("/")
  expect tab.texts(css(".relative.in-parlor .name")) == ["Walter", "June", "Gran"]
  expect tab.texts(css(".relative.in-porch .name")) == ["Felix"]
  expect tab.is_visible("Parlor, with 2-ton elephant")
}

// If this changes, so must "A first game" in README.md.
test "Sunday Tea is won click by click, as README.md tells it" {
  tab = open_tab("/")
  expect_position(tab, "Coats off", 2)
  pick_card(tab, :whisper)
  expect tab.is_visible("Who whispers?")
  pick(tab, :walter)
  expect tab.is_visible("Walter whispers to whom?")
  pick(tab, :gran)
  expect prompt_in(tab) == "Walter whispers to Gran, who had no idea. They’re allies now."
  wait(3s)
  expect tab.is_visible("Now: Tea")

  play(tab, [:whisper(:walter, :june)])
  expect prompt_in(tab)
    == "Walter whispers to June, who had no idea. They’re allies now. Gran notices, and can tell what it’s about."
  wait(3s)
  expect tab.is_visible("Now: Scones") and tab.is_visible("Felix, in the parlor")
  expect tab.count(css(".goals .met")) == 4

  pick_card(tab, :toast)
  expect tab.is_visible("Who raises a glass?")
  pick(tab, :walter)
  expect tab.texts(css(".of-walter .speech")) == ["Everyone: I’m selling the business."]
  expect ending_in(tab) == "The Elephant Takes Its Leave" and tab.count(css(".finale .earned")) == 3
  expect tab.is_visible("Next: Thin Walls")
}

test "a whisper uses up a card and a course, and feeds the elephant" {
  tab = open_tab("/")
  play(tab, [:whisper(:walter, :gran)])
  expect tab.texts(css(".move .left")) == ["1 left"]
  wait(3s)
  expect tab.texts(css(".course")) == ["Coats off", "Now: Tea", "Scones", "Goodbyes"]
  expect tab.is_visible("Parlor, with 3-ton elephant")
  play(tab, [:whisper(:walter, :gran)])
  expect tab.is_disabled(css(".move.is-whisper")) and tab.is_visible("Parlor, with 3-ton elephant")
}

test "the timetable says who will be where" {
  tab = open_tab("/")
  expect tab.attribute(css("li:nth-child(2) .kitchen"), "aria-label") == "Kitchen: Felix"
  expect tab.attribute(css("li:nth-child(2) .porch"), "aria-label") == "Porch: nobody"
  expect tab.count(css("li:nth-child(3) .parlor .cameo")) == 4
}

test "those who can take part light up, and picking anyone else says why not" {
  tab = open_tab("/")
  pick_card(tab, :whisper)
  expect tab.texts(css(".eligible .name")) == ["Walter"]
  pick(tab, :june)
  expect tab.is_visible("June doesn’t know the secret yet.")
  pick(tab, :felix)
  expect tab.is_visible("Felix has nobody near enough.")
  pick(tab, :walter)
  expect tab.texts(css(".eligible .name")) == ["June", "Gran"]
  pick(tab, :felix)
  expect tab.texts(css(".prompt strong")) == ["Felix is too far away.", "Walter whispers to whom?"]
  expect tab.texts(css(".move .left")) == ["2 left"]
}

test "a move that's half made can be dropped in several ways" {
  tab = open_tab("/")
  play(tab, [:wait])
  pick_card(tab, :whisper)
  pick(tab, :walter)
  expect tab.texts(css(".chosen .name")) == ["Walter"]
  match each(0..5) {
    0 => pick(tab, :walter)
    1 => pick_card(tab, :whisper)
    2 => pick_card(tab, :toast)
    3 => tab.click("Undo")
    else => tab.click("Restart")
  }

  expect tab.count(css(".chosen")) == 0 and tab.texts(css(".move .left")) == ["2 left"]
}

test "Undo takes back one move, and Restart all of them" {
  tab = open_tab("/")
  play(tab, [:whisper(:walter, :gran), :wait, :whisper(:walter, :june)])
  tab.click("Undo")
  expect tab.is_visible("Now: Scones") and tab.is_visible("Parlor, with 3-ton elephant")
  tab.click("Restart")
  expect tab.is_visible("Now: Coats off") and tab.is_disabled("Undo")
}

test "a hint follows the game, and admits when it's too late" {
  tab = open_tab("/")
  tab.click("Hint")
  expect tab.is_visible("“Have Walter whisper to Gran.”")
  play(tab, [:whisper(:walter, :june)])
  expect not tab.is_visible("“Have Walter whisper to Gran.”")
  tab.click("Hint")
  expect prompt_in(tab).contains("There’s no way to three peanuts from here.")
}

fn hint_in(tab: BrowserTab) -> Text {
  tab.click("Hint")
  tab.texts(css(".prompt strong")).join("")
}

fn no_way(undo: Str) -> Text {
  "“There’s no way to three peanuts from here. Undo {undo}, and ask me again.”"
}

test "a hint that finds no way to win says how far back to go" {
  tab = open_tab("/")
  play(tab, [:whisper(:walter, :june)])
  expect hint_in(tab) == no_way("a move")
  play(tab, [:wait])
  expect hint_in(tab) == no_way("2 moves")
  play(tab, [:wait])
  expect hint_in(tab) == no_way("3 moves")
  tab.click("Restart")
  play(tab, [:whisper(:walter, :gran), :wait, :wait])
  expect hint_in(tab) == no_way("a move")

  open_gathering(tab, "The Centenary")
  play(tab, [:whisper(:walter, :june), :remark(:june), :wait, :wait])
  expect hint_in(tab) == no_way("2 moves")
  tab.click("Undo")
  tab.click("Undo")
  expect hint_in(tab) == "“Have Vivian glance at Walter.”"
}

test "the key for a hint does nothing once the evening is won" {
  tab = open_tab("/")
  play(tab, [:whisper(:walter, :gran), :whisper(:walter, :june), :toast(:walter)])
  as_won = tab.screen()
  tab.press("h")
  expect tab.screen() == as_won
}

test "a move can be made, dropped and undone by the keyboard" {
  tab = open_tab("/")
  tab.press("t")
  expect tab.is_visible("Who raises a glass?")
  tab.press("escape")
  tab.press("g")  // This gathering has no glances.
  expect tab.count(css(".eligible")) == 0
  tab.press("w")
  tab.press_in("Walter, in the parlor", "enter")
  tab.press_in("Gran, in the parlor", "enter")
  wait(3s)
  expect tab.is_visible("Now: Tea")
  tab.press("u")
  tab.press("u")
  expect tab.is_visible("Now: Coats off")
}

test "a card stays chosen when its key is held down" {
  tab = open_tab("/")
  tab.key_down("w")
  tab.key_repeat("w")
  tab.key_up("w")
  expect tab.is_visible("Who whispers?")
}

test "each shortcut acts once, however long its key is held" {
  shortcut = commands.all[each(0..commands.all.size)].keys
  tab = open_tab("/")
  open_gathering(tab, "Vivian Drops In")
  play(tab, [:wait, :wait])
  tab.key_down(shortcut)
  after_one_press = tab.screen()
  tab.key_repeat(shortcut)
  expect tab.screen() == after_one_press
}

test "reading the rules doesn't disturb a move that's half made" {
  tab = open_tab("/")
  pick_card(tab, :whisper)
  pick(tab, :walter)
  tab.click("Rules")
  expect tab.texts(css("dialog h2")) == ["How to play"]
  tab.press("escape")
  expect tab.count(css("dialog")) == 0 and tab.is_visible("Walter whispers to whom?")
}

test "of all that the toolbar leads to, only Undo and Restart take back a gathering's moves" {
  tab = open_tab("/")
  open_gathering(tab, "Thin Walls")
  play(tab, [:remark(:walter), :wait])
  diary = diary_in(tab)

  expect tab.is_disabled("Redo")
  tools = tab.texts(css("nav button:enabled")).filter(tool => tool != "Undo" and tool != "Restart")
  tab.click(tools[each(0..tools.size)])
  choices = tab.texts(css("dialog button"))
  if not choices.is_empty() {
    match choices.get(each(0..=choices.size)) {
      some("Open") => {
        tab.click("Open")  // With no number, this is refused, and the album stays open.
        tab.click("Close")
      }
      some(choice) => tab.click(css("dialog button", text: choice))
      none => tab.press("escape")
    }
  }

  if tab.has_text(css(".intro"), "Thin Walls") {
    expect diary_in(tab) == diary
    tab.click("Undo")
    expect diary_in(tab) == diary[..1]
  }
}

test "the last gathering can be won on a phone" {
  set_time_limit(120s)
  tab = open_tab("/")
  tab.resize(360, 740)
  open_gathering(tab, "The Centenary")
  play(tab, [:whisper(:walter, :june), :remark(:june), :glance(:vivian, :walter)])
  play(tab, [:glance(:walter, :vivian), :whisper(:pip, :felix)])
  expect tab.count(css(".roof.lifted")) == 1 and not tab.overflows_horizontally(css("html"))
  play(tab, [:toast(:walter)])
  expect tab.count(css(".finale .earned")) == 3
  expect tab.texts(css(".finale button")) == ["Play it again", "Next: Supper 1"]
}

test "clicking at random never breaks the page" {
  set_time_limit(120s)
  tab = open_tab("/")
  open_gathering(tab, "Vivian Drops In")
  tab.run_random_steps(80)
}

test "the elephant is drawn larger when one more person knows" {
  tab = open_tab("/")
  expect (tab.attribute(css(".elephant"), "style") else "").contains("scale: 0.52")
  play(tab, [:whisper(:walter, :gran)])
  expect (tab.attribute(css(".elephant"), "style") else "").contains("scale: 0.7")
}
