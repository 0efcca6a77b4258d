import random
import test_tabs { BrowserTab, css, open_tab, wait }
import ./advice
import ./evening { Evening }
import ./gatherings
import ./playing {
  diary_in, expect_position, open_gathering, pick, pick_card, play, title_on_screen,
  type_invitation, whole_picture,
}

with test_tabs

test "a reload brings back the game, its diary and every step of Undo" {
  tab = open_tab("/")
  open_gathering(tab, "The Centenary")
  play(tab, [:whisper(:walter, :june), :remark(:june)])
  tab.reload()
  expect tab.has_text(css(".intro"), "The Centenary.")
  expect_position(tab, "Goose", 5)
  expect tab.texts(css(".move .left")) == ["1 left", "2 left", "0 left"]
  expect diary_in(tab).size == 2
  tab.click("Undo")
  expect_position(tab, "Gherkins", 2)
  tab.reload()
  expect_position(tab, "Gherkins", 2)
  tab.click("Undo")
  expect_position(tab, "Arrivals", 1)
  expect tab.is_disabled("Undo")
}

test "a finished game isn't kept, unless its last move is undone" {
  tab = open_tab("/")
  play(tab, [:whisper(:walter, :gran), :whisper(:walter, :june), :toast(:walter)])
  is_undone = each(true, false)
  if is_undone { tab.click("Undo") }
  tab.reload()
  expect tab.is_visible(if is_undone { "Now: Scones" } else { "Now: Sherry" })
  tab.click("Gatherings")
  expect tab.count(css(".the-seven > :first-child .earned")) == 3
  tab.click(css(".the-seven > :first-child"))
  expect tab.is_visible(if is_undone { "Now: Scones" } else { "Now: Coats off" })
}

test "each tab reloads to its own gathering, and a new one goes to the last that was opened" {
  (first, second) = (open_tab("/"), open_tab("/"))
  open_gathering(first, "Thin Walls")
  play(first, [:remark(:walter)])
  open_gathering(second, "The Centenary")
  play(second, [:wait])
  expect_position(open_tab("/"), "Gherkins", 1)
  first.reload()
  expect_position(first, "Soup", 3)
  second.reload()
  expect_position(second, "Gherkins", 1)
}

test "each gathering keeps its own game, and Restart clears only one" {
  tab = open_tab("/")
  play(tab, [:whisper(:walter, :gran)])
  open_gathering(tab, "Thin Walls")
  play(tab, [:remark(:walter)])
  open_gathering(tab, "Sunday Tea")
  expect_position(tab, "Tea", 3)
  expect tab.texts(css(".is-whisper .left")) == ["1 left"]
  tab.click("Restart")
  tab.reload()
  expect_position(tab, "Coats off", 2)
  open_gathering(tab, "Thin Walls")
  expect_position(tab, "Soup", 3)
  expect tab.texts(css(".is-remark .left")) == ["2 left"]
}

test "Next brings back the next gathering's game" {
  tab = open_tab("/")
  open_gathering(tab, "Thin Walls")
  play(tab, [:remark(:walter)])
  open_gathering(tab, "Sunday Tea")
  play(tab, [:wait, :wait, :wait, :wait])
  tab.click("Next: Thin Walls")
  expect_position(tab, "Soup", 3)
  expect diary_in(tab).size == 1 and tab.is_enabled("Undo")
}

test "a kept game that's damaged or isn't allowed begins again, and nothing else is lost" {
  centenary = each(
    `{"gathering":"The Centenary","moves":[{"whisper":["june","walter"]}]}`,
    `{"gathering":"The Centenary","moves":[{"whisper":["walter","june"]},{"remark":"felix"}]}`,
    `{"gathering":"The Centenary","moves":["wait","pickles"]}`,
    `{"gathering":"The Centenary","moves":["wait",{"whis`,
  )
  thin_walls = `{"gathering":"Thin Walls","moves":[{"remark":"walter"}]}`
  tab = open_tab("/")
  tab.store(:local, "progress", `{"results":[{"gathering":"Sunday Tea","ending":"together"}]}`)
  tab.store(:local, "games", `{"games":[` + centenary + "," + thin_walls + "]}")
  tab.reload()
  open_gathering(tab, "The Centenary")
  expect_position(tab, "Arrivals", 1)
  expect tab.is_disabled("Undo")

  play(tab, [:wait])
  tab.reload()
  open_gathering(tab, "Thin Walls")
  expect_position(tab, "Soup", 3)
  open_gathering(tab, "The Centenary")
  expect_position(tab, "Gherkins", 1)
  tab.click("Gatherings")
  expect tab.count(css(".the-seven > :first-child .earned")) == 3
}

fn damage_games(tab: BrowserTab, sound: Str, damaged: Str) {
  saved = tab.stored(:local, "games") else ""
  expect saved.contains(sound)
  tab.store(:local, "games", saved.replace(sound, damaged))
}

test "a misspelled name at the top of the save costs no game that can still be read" {
  is_remark_damaged = each(false, true)
  tab = open_tab("/")
  open_gathering(tab, "Thin Walls")
  play(tab, [:remark(:walter)])
  type_invitation(tab, "Dinner", "17")
  play(tab, [:wait])
  damage_games(tab, `{"games":`, `{"gamez":`)
  if is_remark_damaged { damage_games(tab, `"remark"`, `"remarx"`) }
  tab.reload()
  expect title_on_screen(tab) == "Dinner 17" and tab.is_visible("Now: Soup")
  tab.click("Gatherings")
  expect tab.texts(css(".half-played button")) == ["Dinner 17"]
  tab.click("Close")

  play(tab, [:wait])
  tab.reload()
  expect tab.is_visible("Now: Dumplings")
  open_gathering(tab, "Thin Walls")
  if is_remark_damaged {
    expect tab.is_visible("Now: Sherry") and tab.is_disabled("Undo")
  } else {
    expect tab.is_visible("Now: Soup") and diary_in(tab)[0].contains("Walter mutters")
  }
}

test "a game whose title is damaged into another's doesn't take that one's place" {
  tab = open_tab("/")
  type_invitation(tab, "Banquet", "2")
  play(tab, [:whisper(:felix, :gran)])
  type_invitation(tab, "Banquet", "1")
  play(tab, [:wait, :wait])
  damage_games(tab, "Banquet 2", "Banquet 1")
  tab.reload()
  expect title_on_screen(tab) == "Banquet 1" and diary_in(tab).size == 2
}

test "neither a card that's only been picked up nor a hint is kept" {
  tab = open_tab("/")
  play(tab, [:wait])
  as_left = tab.screen()
  tab.click("Hint")
  pick_card(tab, :whisper)
  pick(tab, :walter)
  if each(true, false) {
    tab.reload()
  } else {
    open_gathering(tab, "Thin Walls")
    open_gathering(tab, "Sunday Tea")
  }

  expect tab.screen() == as_left
}

test "a look at another gathering costs no moves, even with no room to save them" {
  tab = open_tab("/")
  tab.set_storage_full(true)
  play(tab, [:whisper(:walter, :gran)])
  open_gathering(tab, "Thin Walls")
  play(tab, [:remark(:walter)])
  open_gathering(tab, "Sunday Tea")
  expect_position(tab, "Tea", 3)
}

test "a tab that makes no move in a gathering leaves another tab's game of it alone" {
  (first, second) = (open_tab("/"), open_tab("/"))
  play(first, [:whisper(:walter, :gran)])
  second.press("u")
  open_gathering(second, "Thin Walls")
  play(second, [:remark(:walter)])
  open_gathering(second, "Sunday Tea")
  expect_position(second, "Tea", 3)
  play(first, [:wait])
  open_gathering(first, "Thin Walls")
  expect_position(first, "Soup", 3)
}

test "a game comes back exactly as it was left, down to every thought and every step of Undo" {
  set_time_limit(120s)
  index = each(0..gatherings.the_seven.size)
  gathering = gatherings.the_seven[index]
  winning = advice.plan(Evening(gathering)) else panic("there's no way to win")
  tab = open_tab("/")
  open_gathering(tab, gathering.title)
  var pictures: List<List<Text>> = [whole_picture(tab, gathering.guests)]
  for move in winning[..winning.size - 1] {
    play(tab, [move])
    pictures.push(whole_picture(tab, gathering.guests))
  }

  open_gathering(tab, gatherings.the_seven[(index + 1) % gatherings.the_seven.size].title)
  play(tab, [:wait])
  open_gathering(tab, gathering.title)
  for moves_made, picture in reverse pictures {
    is_reloaded = moves_made % 2 == 1
    if is_reloaded { tab.reload() }
    can_redo = moves_made < pictures.size - 1 and not is_reloaded
    redo = if can_redo { "[Redo]" } else { "[Redo, disabled]" }
    expect whole_picture(tab, gathering.guests)
      == picture.map(screen => screen.replace("[Redo, disabled]", redo))
    if moves_made > 0 { tab.click("Undo") }
  }
}

// The model has each gathering's moves, and knows nothing of how they're saved.
test "any run of moves, Undo, Restart, the album and reloads leaves each game where it should be" {
  set_time_limit(120s)
  var dice = random.new(each(u64(1), 2, 3, 4)), on_screen = 0
  var games = gatherings.the_seven.map(gathering => List.filled(1, Evening(gathering)))
  var peanuts = List.filled(games.size, 0)
  tab = open_tab("/")
  for _ in 0..60 {
    now = copy games[on_screen][games[on_screen].size - 1]
    was_begun = games[on_screen].size > 1
    match dice.below(10) {
      0 if was_begun => {
        tab.click("Restart")
        games[on_screen].truncate(1)
      }
      1 if was_begun => {
        tab.click("Undo")
        _ = games[on_screen].pop()
      }
      2 | 3 => {
        if now.is_over { games[on_screen].truncate(1) }
        on_screen = dice.below(3)
        open_gathering(tab, gatherings.the_seven[on_screen].title)
      }
      4 | 5 => {
        if now.is_over { games[on_screen].truncate(1) }
        if games[on_screen].size == 1 { on_screen = peanuts.find_where(it => it < 3) else 0 }
        tab.reload()
      }
      _ if not now.is_over => {
        move = advice.plan(now)?.first() else :wait
        var next = copy now
        next.play(move)
        play(tab, [move])
        peanuts[on_screen] = max(peanuts[on_screen], next.ending()?.peanuts else 0)
        games[on_screen].push(next)
      }
      else => continue
    }

    wait(3s)
    wanted = games[on_screen][games[on_screen].size - 1]
    expect tab.is_visible("Now: {wanted.party.course.title}")
    expect diary_in(tab).size == wanted.beats.size
  }
}
