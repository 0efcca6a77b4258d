// Redo, on the page.
import random
import test_tabs { BrowserTab, css, open_tab, role, wait }
import ./advice
import ./evening { Evening }
import ./gatherings
import ./moves { Move }
import ./playing {
  diary_in, ending_in, expect_position, open_gathering, pick, pick_card, play, prompt_in, undo,
  whole_picture,
}
import ./samples { game_after, random_move }
import ./story

with test_tabs

test "Y redoes two whispers, without waiting for the first one's pause" {
  tab = open_tab("/")
  expect tab.is_disabled("Redo")
  play(tab, [:whisper(:walter, :gran), :whisper(:walter, :june)])
  expect tab.is_disabled("Redo")
  undo(tab, 2)
  expect_position(tab, "Coats off", 2)
  tab.press("y")
  tab.press("y")
  expect tab.is_visible("Now: Tea") and tab.texts(css(".speech")) == ["Psst. About the firm…"]
  wait(3s)
  expect_position(tab, "Scones", 4)
  expect tab.texts(css(".move .left")) == ["0 left"] and tab.is_disabled("Redo")
  expect diary_in(tab) == [
    "Coats off. Walter whispers to Gran, who had no idea. They’re allies now.",
    "Tea. Walter whispers to June, who had no idea. They’re allies now. Gran notices, and can tell what it’s about.",
  ]
}

test "one move can be changed and the rest redone, and the new ending counts" {
  tab = open_tab("/")
  open_gathering(tab, "Thin Walls")
  play(tab, [:remark(:walter), :remark(:june), :remark(:felix), :toast(:june)])
  expect ending_in(tab) == "The Elephant Moves In" and diary_in(tab)[3].contains("absent friends")
  undo(tab, 3)
  expect tab.is_visible("Now: Soup")
  play(tab, [:remark(:gran)])
  tab.click("Redo")
  expect diary_in(tab).size == 3 and diary_in(tab)[2].starts_with("Pie. Felix mutters")
  tab.click("Redo")
  expect diary_in(tab)[3] == "Coffee. June taps a glass, and says it out loud."
  expect ending_in(tab) == "The Elephant Takes Its Leave"
  tab.reload()
  tab.click("Gatherings")
  expect tab.count(css(".the-seven > :nth-child(2) .earned")) == 3
  expect tab.is_visible("Endings found: 2 of 7")
}

test "a move that's redone teaches what it does now, and not what it did before" {
  tab = open_tab("/")
  open_gathering(tab, "The Centenary")
  play(tab, [:whisper(:walter, :june), :remark(:june)])
  play(tab, [:glance(:gran, :walter), :glance(:walter, :vivian)])
  tab.click(role(:tab, "Walter"))
  expect ending_in(tab) == "The Scene" and tab.count(css(".second.of-gran")) == 1
  undo(tab, 2)
  play(tab, [:glance(:vivian, :walter)])
  tab.click("Redo")
  wait(3s)
  expect diary_in(tab)[3..]
    == ["Trifle. Walter holds Vivian’s eye, knowing that Vivian knows. They’re allies now."]
  tab.click(role(:tab, "Walter"))
  expect ending_in(tab) == "" and tab.count(css(".second.of-gran")) == 0
  expect tab.is_visible("Now: Portrait") and tab.is_disabled("Redo")
}

test "Redo outlasts Play it again, clears a card and a hint, and makes a course's latest move" {
  tab = open_tab("/")
  play(tab, [:whisper(:walter, :gran), :wait, :toast(:walter)])
  expect ending_in(tab) == "The Bombshell" and tab.is_disabled("Redo")
  tab.click("Play it again")
  tab.click("Hint")
  pick_card(tab, :toast)
  expect tab.count(css(".move[aria-pressed=true]")) == 1
  tab.click("Redo")
  expect prompt_in(tab) == "Walter whispers to Gran, who had no idea. They’re allies now."
  expect tab.count(css(".move[aria-pressed=true]")) == 0
  play(tab, [:whisper(:walter, :june)])
  undo(tab, 1)
  tab.click("Redo")
  expect diary_in(tab).size == 2 and diary_in(tab)[1].starts_with("Tea. Walter whispers to June")
  tab.click("Redo")
  expect ending_in(tab) == "The Elephant Takes Its Leave"
}

test "a reload, or another gathering, forgets all but the kept game's moves" {
  tab = open_tab("/")
  play(tab, [:whisper(:walter, :gran), :whisper(:walter, :june)])
  undo(tab, 1)
  tab.reload()
  expect tab.is_visible("Now: Tea") and tab.is_disabled("Redo")
  undo(tab, 1)
  tab.click("Redo")
  tab.reload()
  expect_position(tab, "Tea", 3)
  tab.click("Restart")
  expect tab.is_enabled("Redo")
  for title in ["Thin Walls", "Sunday Tea"] {
    open_gathering(tab, title)
    expect tab.is_disabled("Redo")
  }
}

test "picking the current gathering in the album forgets nothing, even if it has ended" {
  tab = open_tab("/")
  play(tab, [:whisper(:walter, :gran), :wait, :toast(:walter)])
  if each(true, false) { undo(tab, 3) }
  open_gathering(tab, "Sunday Tea")
  expect_position(tab, "Coats off", 2)
  for _ in 0..3 { tab.click("Redo") }
  expect ending_in(tab) == "The Bombshell"
}

test "a remembered move that's no longer allowed is refused with the reason, and isn't forgotten" {
  tab = open_tab("/")
  play(tab, [:whisper(:walter, :gran), :whisper(:gran, :june)])
  undo(tab, 2)
  play(tab, [:whisper(:walter, :june)])
  saved = tab.stored(:local, "games")
  if each(true, false) {
    tab.click("Hint")
    pick_card(tab, :whisper)
  }

  tab.click("Redo")
  expect prompt_in(tab)
    == "Can’t redo “Have Gran whisper to June.” Gran doesn’t know the secret yet."
  expect_position(tab, "Tea", 3)
  expect diary_in(tab).size == 1 and tab.stored(:local, "games") == saved
  undo(tab, 1)
  expect tab.is_disabled("Undo") and prompt_in(tab).starts_with("Choose a move")
  play(tab, [:whisper(:walter, :gran)])
  tab.click("Redo")
  expect prompt_in(tab).starts_with("Gran whispers to June")
}

test "Redo can't play a card that has been spent, and the courses after it keep their moves" {
  tab = open_tab("/")
  play(tab, [:whisper(:walter, :gran), :wait, :whisper(:walter, :june), :toast(:walter)])
  undo(tab, 3)
  play(tab, [:whisper(:walter, :june)])
  tab.press("y")
  expect prompt_in(tab) == "Can’t redo “Have Walter whisper to June.” You have none of those left."
  play(tab, [:wait])
  tab.press("y")
  expect ending_in(tab) == "The Elephant Takes Its Leave"
}

test "Y does nothing while Redo is disabled" {
  set_time_limit(120s)
  tab = open_tab("/")
  play(tab, [:whisper(:walter, :gran)])
  match each(0..3) {
    0 => tab.click("Hint")
    1 => {
      pick_card(tab, :whisper)
      pick(tab, :walter)
    }
    else => {
      play(tab, [:wait, :wait])
      undo(tab, 2)
      play(tab, [:toast(:walter)])
    }
  }

  before = tab.screen()
  tab.press("y")
  expect tab.is_disabled("Redo") and tab.screen() == before
}

test "a held Y redoes one move" {
  tab = open_tab("/")
  play(tab, [:wait, :wait])
  undo(tab, 2)
  tab.key_down("y")
  tab.key_repeat("y")
  expect diary_in(tab).size == 1
}

test "a hint takes no notice of what's remembered" {
  tab = open_tab("/")
  play(tab, [:whisper(:walter, :june), :wait])
  undo(tab, 2)
  tab.click("Hint")
  expect tab.is_visible("“Have Walter whisper to Gran.”")
}

test "Redo is beside Undo, and the Rules list its key" {
  tab = open_tab("/")
  expect tab.texts(css("nav button"))[..3] == ["Hint", "Undo", "Redo"]
  tab.click("Rules")
  at = tab.texts(css(".keys dt")).find("Redo") else panic("Redo isn't listed")
  expect tab.texts(css(".keys dd"))[at] == "Y"
}

test "each tab remembers its own moves, and takes in a game that it brings back from another" {
  (first, second) = (open_tab("/"), open_tab("/"))
  play(first, [:whisper(:walter, :gran), :wait, :toast(:walter)])
  expect second.is_disabled("Redo")
  play(second, [:whisper(:walter, :june)])
  open_gathering(first, "Sunday Tea")
  undo(first, 1)
  for _ in 0..3 { first.click("Redo") }
  expect diary_in(first)[0].starts_with("Coats off. Walter whispers to June")
  expect diary_in(first).size == 3 and ending_in(first) != "" and second.is_disabled("Redo")
}

test "undoing any number of moves and redoing as many leads back to the game, and every thought" {
  set_time_limit(120s)
  gathering = gatherings.the_seven[each(0..gatherings.the_seven.size)]
  winning = advice.plan(Evening(gathering)) else panic("there's no way to win")
  tab = open_tab("/")
  tab.set_reduced_motion(true)  // Otherwise each step waits for the family to finish walking.
  open_gathering(tab, gathering.title)
  for made, move in winning {
    play(tab, [move])
    picture = whole_picture(tab, gathering.guests)
    (fresh, saved) = (tab.texts(css(".fresh")), tab.stored(:local, "games"))
    for count in 1..=made + 1 {
      for _ in 0..count { tab.press("u") }
      for _ in 0..count { tab.press("y") }
      wait(3s)
      expect tab.screen() == picture.last() and tab.texts(css(".fresh")) == fresh
      expect tab.stored(:local, "games") == saved
    }

    expect whole_picture(tab, gathering.guests) == picture
  }
}

// The model remembers a move under its course's name, and plays each game over from the start.
test "any run of moves, Undo, Redo, Restart and the album leaves the game where it should be" {
  set_time_limit(120s)
  index = each(0..gatherings.the_seven.size)
  gathering = gatherings.the_seven[index]
  var dice = random.new(u64(index)), made = List<Move>(), remembered = Map<Text, Move>()
  var game = Evening(gathering)
  tab = open_tab("/")
  open_gathering(tab, gathering.title)
  for _ in 0..80 {
    course = copy game.party.course.title
    match dice.below(16) {
      0 => {
        open_gathering(tab, gatherings.the_seven[(index + 1) % gatherings.the_seven.size].title)
        open_gathering(tab, gathering.title)
        if game.is_over { made.clear() }
        remembered.retain((name, _) => gathering.courses[..made.size].any(it => it.title == name))
      }
      1 | 2 if not made.is_empty() => {
        tab.click("Restart")
        made.clear()
      }
      3..=6 => {
        tab.press("u")
        _ = made.pop()
      }
      7..=11 if not game.is_over => {
        move = random_move(game, edit dice)
        play(tab, [move])
        made.push(move)
        remembered[course] = move
      }
      else => {
        tab.press("y")
        if not game.is_over and remembered.get(course) is some(move) {
          is_allowed = advice.legal_moves(game).has(move)
          expect prompt_in(tab).starts_with("Can’t redo") == not is_allowed
          if is_allowed { made.push(move) }
        }
      }
    }

    game = game_after(gathering, made)
    expect tab.is_enabled("Redo") == (not game.is_over and remembered.has(game.party.course.title))
    wait(3s)
    expect tab.is_visible("Now: {game.party.course.title}")
    expect diary_in(tab).map(entry => entry.cut_text(". ").1 else "").join("|")
      == story.so_far(game).join("|").replace("\n", " ")
  }
}
