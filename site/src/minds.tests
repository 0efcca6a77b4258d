import random
import test_tabs { BrowserTab, css, open_tab, role }
import ./advice
import ./evening { Evening }
import ./family { Person }
import ./gatherings { Gathering }
import ./playing { open_gathering, pick, play }
import ./samples { random_game }

with test_tabs

test "the bubbles nest three deep, and differ from one head to the next" {
  tab = open_tab("/")
  play(tab, [:whisper(:walter, :gran), :whisper(:gran, :june)])
  expect tab.texts(css(".first > p")) == ["June knows"]
  expect tab.texts(css(".second > p")) == ["that Gran knows"]
  expect tab.texts(css(".third")) == ["that June knows"]

  // Walter saw the second whisper.
  tab.click(role(:tab, "Walter"))
  expect tab.texts(css(".second > p")) == ["that June knows", "that Gran knows"]
  expect tab.texts(css(".second.of-june .third")) == ["that Gran knows"]
  expect tab.texts(css(".second.of-gran .third")) == ["that Walter knows", "that June knows"]
  expect tab.texts(css(".second.of-gran .third.fresh")) == ["that June knows"]

  pick(tab, :felix)
  expect tab.texts(css(".first > p"))
    == ["Felix knows", "…and can’t tell whether anyone else does."]
}

test "Undo and Redo leave the panel where it is, and Restart turns it to the first insider" {
  tab = open_tab("/")
  play(tab, [:wait, :whisper(:walter, :gran)])
  tab.click(role(:tab, "Felix"))
  for (tool, thinker) in [("Undo", "Felix"), ("Redo", "Felix"), ("Restart", "Walter")] {
    tab.click(tool)
    expect tab.texts(css(".first b")) == ["{thinker} knows"]
  }
}

test "only those who know have a bubble over their head" {
  tab = open_tab("/")
  play(tab, [:wait, :wait, :whisper(:walter, :gran)])
  expect tab.count(css(".glimpse")) == 3 and tab.count(css(".relative.of-june .glimpse")) == 0
  expect tab.count(css(".relative.of-felix .glimpse .cameo")) == 2
  expect tab.attribute(css(".relative.of-gran .glimpse span + span"), "data-tip")
    == "Gran knows that Walter knows"
}

test "the panel says how near each relative is to speaking, and who is slighted" {
  tab = open_tab("/")
  expect tab.texts(css(".nerve")) == ["Not ready: 0 of 1"] and tab.count(css(".vacancy")) == 1
  play(tab, [:whisper(:walter, :june)])
  expect tab.texts(css(".nerve")) == ["Not ready: 1 of 2"]
  pick(tab, :walter)
  expect tab.texts(css(".nerve")) == ["Ready to speak"] and tab.count(css(".nerve .of-june")) == 1
  expect tab.texts(css(".relative:has(.glass) .name")) == ["Walter"]
  pick(tab, :felix)
  expect tab.texts(css(".nerve")) == ["Has nobody to toast"]
  pick(tab, :gran)
  expect tab.is_visible("Gran has no idea") and tab.is_visible("Proud.")
  play(tab, [:whisper(:walter, :gran)])
  expect tab.texts(css(".quirk")) == ["Slighted. She was the last to hear."]
}

test "Gran needs nobody to hear after her if she arrived knowing" {
  tab = open_tab("/")
  pick(tab, :gran)
  expect tab.has_text(css(".quirk"), "She’ll resent it")
  open_gathering(tab, "Everybody Knows")
  pick(tab, :gran)
  expect not tab.has_text(css(".quirk"), "She’ll resent it")
}

test "one whisper settles Vivian, however much she finds out" {
  tab = open_tab("/")
  open_gathering(tab, "The Grapevine")
  play(tab, [:whisper(:felix, :walter), :whisper(:felix, :vivian)])
  expect tab.texts(css(".second > p")) == ["that Walter knows", "that Felix knows"]
  expect tab.texts(css(".nerve")) == ["Has an ally, and will behave"]
}

fn expect_bubbles_of(tab: BrowserTab, game: Evening) {
  known = game.party.known
  for thinker in game.party.guests {
    tab.click(role(:tab, thinker.title))
    first = if known.knows(thinker) { "knows" } else { "has no idea" }
    expect tab.texts(css(".first b")) == ["{thinker.title} {first}"]

    others = Person.all.filter(other => other != thinker and known.knows_about(thinker, other))
    expect tab.texts(css(".second > p")) == others.map(other => "that {other.title} knows")
    expect tab.count(css(".relative.of-{thinker.name} .glimpse .cameo")) == others.size
    for other in others {
      thirds =
        Person.all.filter(third => third != other and known.knows_that(thinker, other, third))
      expect tab.texts(css(".second.of-{other.name} .third"))
        == thirds.map(third => "that {third.title} knows")
    }
  }
}

test "the bubbles show just what's known, all through a game and all the way back by Undo" {
  set_time_limit(120s)
  gathering = gatherings.the_seven[each(0..gatherings.the_seven.size)]
  tab = open_tab("/")
  open_gathering(tab, gathering.title)
  var game = Evening(gathering), earlier = List<Evening>()
  for move in advice.plan(game) else panic("there's no way to win") {
    earlier.push(game)
    game.play(move)
    play(tab, [move])
    expect_bubbles_of(tab, game)
  }

  expect tab.count(css(".finale .earned")) == 3
  for position in reverse earlier {
    tab.click("Undo")
    expect_bubbles_of(tab, position)
  }

  expect tab.is_disabled("Undo")
}

// What a guest's panel said at each position of a game, and at how many they were in the dark.
data Reading { quirks: List<Text> = [], time_in_the_dark: Int = 0 }

fn read_panels(tab: BrowserTab, guests: [Person], edit readings: Map<Person, Reading>) {
  for guest in guests {
    tab.click(role(:tab, guest.title))
    edit reading = readings.get_or_insert(guest, Reading {})
    reading.quirks.push(tab.texts(css(".quirk")).join(" "))
    if tab.is_visible("{guest.title} has no idea") { reading.time_in_the_dark += 1 }
  }
}

// Of many random games, the one that slights the most people.
fn most_tactless_game(gathering: Gathering) -> Evening {
  var dice = random.new(1), games = List<Evening>()
  for _ in 0..300 { games.push(random_game(gathering, edit dice)) }
  games.max_by(game => game.slighted().size) else panic("no game was played")
}

test "a warning that someone will be slighted comes true, and nobody is slighted without one" {
  set_time_limit(120s)
  gathering = gatherings.the_seven[each(0..gatherings.the_seven.size)]
  tab = open_tab("/")
  open_gathering(tab, gathering.title)
  game = most_tactless_game(gathering)
  expect game.party.in_the_dark().is_empty()
  var readings = Map<Person, Reading>()
  read_panels(tab, gathering.guests, edit readings)
  for beat in game.beats {
    play(tab, [beat.move])
    read_panels(tab, gathering.guests, edit readings)
  }

  for guest, reading in readings {
    was_last = game.party.in_the_dark().is_empty()
      and readings.all((_, other) => other.time_in_the_dark <= reading.time_in_the_dark)
    warnings = reading.quirks.count(quirk => quirk.contains("She’ll resent it"))
    slights = reading.quirks.count(quirk => quirk.contains("Slighted."))
    expect game.slighted().has(guest) == (was_last and warnings > 0)
    expect slights == if game.slighted().has(guest) { reading.quirks.size - warnings } else { 0 }
  }
}
