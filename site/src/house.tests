import random
import test_tabs { BrowserTab, css, open_tab, role, wait }
import ./advice
import ./evening { Evening }
import ./family { Course }
import ./gatherings
import ./party { Party }
import ./playing { open_gathering, pick_card, play }
import ./samples { random_move }
import ./temperaments

with test_tabs

test "the page stays at Arrivals while Walter whispers to June, and then all of it moves on" {
  tab = open_tab("/")
  open_gathering(tab, "The Centenary")
  play(tab, [:whisper(:walter, :june)])
  wait(1s)
  expect tab.is_visible("Walter, in the parlor") and tab.is_visible("Now: Arrivals")
  expect tab.texts(css(".nerve")) == ["Not ready: 1 of 3"]
  expect tab.texts(css(".relative:has(.glass) .name")) == ["Walter"]
  expect tab.texts(css(".met")).has("Someone dares to toast")

  match each(0..3) {
    0 => wait(2s)
    1 => pick_card(tab, :glance)
    else => tab.click("Hint")
  }

  expect tab.is_visible("Walter, on the porch") and tab.is_visible("Now: Gherkins")
  expect tab.texts(css(".nerve")) == ["Not ready: 0 of 3"]
  expect tab.count(css(".glass")) == 0 and tab.count(css(".speech")) == 0
  expect not tab.texts(css(".met")).has("Someone dares to toast")
}

fn drawn_in(tab: BrowserTab, room: Room) -> List<Person> {
  Person.all.filter(person => tab.count(css(".relative.of-{person.name}.in-{room.name}")) == 1)
}

// This takes the rooms from the drawing, and only what people know from the game.
fn expect_page_true_of_house(tab: BrowserTab, played: Evening) {
  course = Course { title: "", kitchen: drawn_in(tab, :kitchen), porch: drawn_in(tab, :porch) }
  party = Party { ..played.party, course }
  for guest in party.guests {
    room = course.room_of(guest)
    expect tab.is_visible("{guest.title}, {room.place}")
    expect tab.count(css(".timetable [aria-current] .{room.name} .of-{guest.name}")) == 1
  }

  if played.is_over { return }
  met = tab.texts(css(".met"))
  expect met.has("All are in one room")
    == Room.all.any(room => drawn_in(tab, room).size == party.guests.size)
  expect met.has("Someone dares to toast") == party.guests.any(guest => party.would_toast(guest))
  for guest in party.guests {
    figure = ".relative.of-{guest.name}"
    expect (tab.count(css("{figure} .glass")) == 1) == party.would_toast(guest)
    expect (tab.count(css("{figure} .resolved")) == 1)
      == (party.is_ready(guest) and not played.slighted().has(guest))
    tab.click(role(:tab, guest.title))
    expect tab.texts(css(".nerve")) == [temperaments.state_of_mind(party.outlook_of(guest))]
  }
}

test "what the page says of company and readiness is true of the house, in a pause and after it" {
  set_time_limit(120s)
  gathering = gatherings.the_seven[each(0..gatherings.the_seven.size)]
  follows_hints = each(true, false)
  tab = open_tab("/")
  open_gathering(tab, gathering.title)
  var played = Evening(gathering), dice = random.new(1)
  while not played.is_over {
    advised = if follows_hints { advice.plan(played)?.first() } else { none }
    move = advised else random_move(played, edit dice)
    played.play(move)
    play(tab, [move])
    expect_page_true_of_house(tab, played)

    match dice.below(3) {
      0 if not played.is_over => tab.click("Hint")
      1 if not played.is_over => {
        pick_card(tab, :toast)
        tab.press("escape")
      }
      else => wait(3s)
    }

    expect tab.is_visible("Now: {played.party.course.title}")
    expect_page_true_of_house(tab, played)
  }
}
