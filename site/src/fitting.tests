// What's in view on small screens.
import test_tabs { BoundingBox, BrowserTab, css, open_tab, wait }
import ./moves { Move }
import ./playing {
  ending_in, expect_position, follow_hint, follow_hints_to_the_end, has_ended, is_within,
  open_gathering, pick, pick_card, play, prompt_in, title_on_screen, type_invitation,
}

with test_tabs

fn sized(width: F64, height: F64) -> BoundingBox { BoundingBox { x: 0.0, y: 0.0, width, height } }

const laptop = sized(1366.0, 650.0)
const phone = sized(390.0, 664.0)
const short_phone = sized(375.0, 553.0)

fn open_on(screen: BoundingBox, title: Str) -> BrowserTab {
  tab = open_tab("/")
  tab.resize(screen.width.to_int_clamped(0, 9999), screen.height.to_int_clamped(0, 9999))
  tab.set_reduced_motion(true)  // Otherwise each step waits for the family to finish walking.
  open_gathering(tab, title)
  tab
}

// Turns the wheel until the target is in the middle of the screen, and says where it ended up.
fn scroll_to(tab: BrowserTab, target: Str, screen: BoundingBox) -> BoundingBox {
  box = tab.bounding_box(target)
  tab.scroll_by(css("html"), 0.0, box.y + (box.height - screen.height) / 2.0)
  tab.bounding_box(target)
}

fn expect_in_view_and_apart(boxes: [BoundingBox], screen: BoundingBox) {
  for at, box in boxes {
    expect is_within(box, screen) and not boxes[..at].any(other => other.overlaps(box))
  }
}

fn expect_tools_in_view(tab: BrowserTab, screen: BoundingBox = phone) {
  tools = ["Hint", "Undo", "Redo"].map(name => tab.bounding_box(name))
  expect_in_view_and_apart(tools + [tab.bounding_box(css(".controls"))], screen)
}

// A guest's button takes in their thought bubble.
fn expect_guests_uncovered(tab: BrowserTab, screen: BoundingBox = phone, guests: Int = 6) {
  expect tab.count(css(".relative button")) == guests
  expect_tools_in_view(tab, screen)
  (toolbar, cards) = (tab.bounding_box(css("nav")), tab.bounding_box(css(".controls")))
  expect is_within(tab.bounding_box(css(".prompt")), screen)
  expect tab.bounding_boxes(css(".move")).all(card => is_within(card, screen))
  for guest in tab.bounding_boxes(css(".relative button")) {
    expect is_within(guest, screen) and not guest.overlaps(cards) and not guest.overlaps(toolbar)
  }
}

fn expect_prompt_uncovered(tab: BrowserTab, screen: BoundingBox) {
  prompt = tab.bounding_box(css(".prompt"))
  expect is_within(prompt, screen) and not prompt.overlaps(tab.bounding_box(css("nav")))
}

fn expect_introduced(tab: BrowserTab, title: Str, screen: BoundingBox) {
  expect title_on_screen(tab) == title
  intro = tab.bounding_box(css(".intro"))
  expect is_within(intro, screen)
  expect not tab.bounding_boxes(css("nav, .controls")).any(other => other.overlaps(intro))
}

// Where one layout gives way to another.

test "the cards leave out their summaries just on a phone" {
  set_time_limit(120s)
  (screen, has_summaries) = each(
    (sized(619.0, 700.0), false),
    (sized(1059.0, 559.0), false),
    (sized(620.0, 700.0), true),
    (sized(1059.0, 560.0), true),
    (sized(1060.0, 559.0), true),
  )
  expect open_on(screen, "Sunday Tea").is_visible("Tell one person") == has_summaries
}

test "the toolbar stays at the top just on a phone that has room for it" {
  set_time_limit(120s)
  (screen, does_stay) = each(
    (sized(320.0, 544.0), true),
    (sized(560.0, 360.0), true),
    (sized(320.0, 543.0), false),
    (sized(319.0, 544.0), false),
    (sized(560.0, 359.0), false),
    (sized(559.0, 360.0), false),
  )
  tab = open_on(screen, "Sunday Tea")
  tab.scroll_by(css("html"), 0.0, 5000.0)
  expect tab.bounding_box(css("h1")).y < 0.0
  toolbar = tab.bounding_box(css("nav"))
  if does_stay { expect toolbar.y == 0.0 } else { expect not toolbar.overlaps(screen) }
}

// A whole game, on a laptop and zoomed in.

test "on a laptop, the house, the cards and the timetable are all in view, all through a game" {
  set_time_limit(120s)
  tab = open_on(laptop, each("The Centenary", "Banquet 1"))
  while not has_ended(tab) {
    expect tab.count(css(".timetable li")) == 6 and tab.count(css(".move")) == 5
    expect_in_view_and_apart(tab.bounding_boxes(css("h1, .stage, .move, .timetable li")), laptop)
    follow_hint(tab)
  }
}

// These are a window of 1366 by 650, at 400% and at 300%.
test "zoomed in, Sunday Tea can be won by scrolling and clicking" {
  set_time_limit(120s)
  screen = each(sized(342.0, 162.0), sized(455.0, 217.0))
  tab = open_on(screen, "Sunday Tea")
  steps: List<Move> = [:whisper(:walter, :gran), :whisper(:walter, :june), :toast(:walter)]
  for move in steps {
    expect is_within(scroll_to(tab, css(".is-{move.card().name}"), screen), screen)
    pick_card(tab, move.card())
    for person in move.people() {
      guest = scroll_to(tab, css(".relative.of-{person.name} button"), screen)
      expect is_within(guest, screen)
      expect not tab.bounding_boxes(css("nav, .controls")).any(other => other.overlaps(guest))
      pick(tab, person)
    }
  }

  expect ending_in(tab) == "The Elephant Takes Its Leave"
  expect is_within(scroll_to(tab, "Next: Thin Walls", screen), screen)
  tab.click("Next: Thin Walls")
  expect title_on_screen(tab) == "Thin Walls"
}

// Making a move on a phone.

test "on a phone, a whisper can be made, undone and redone with no scrolling once its card is picked" {
  set_time_limit(120s)
  tab = open_on(phone, "The Centenary")
  expect tab.bounding_box(css(".relative.of-felix")).overlaps(tab.bounding_box(css(".controls")))
  pick_card(tab, :whisper)
  expect tab.is_visible("Who whispers?")
  expect_guests_uncovered(tab)
  house = tab.bounding_box(css(".stage"))
  for name in ["Walter", "June"] {
    tab.tap("{name}, in the parlor")
    expect tab.bounding_box(css(".stage")) == house
  }

  expect prompt_in(tab).contains("Walter whispers to June")
  for tool in ["Undo", "Redo"] {
    expect_tools_in_view(tab)
    tab.tap(tool)
    expect tab.bounding_box(css(".stage")) == house
  }

  wait(3s)
  expect_position(tab, "Gherkins", 2)
}

test "on a phone on its side, a whisper can be made, undone and redone with no scrolling" {
  set_time_limit(120s)
  screen = each(sized(844.0, 390.0), sized(664.0, 390.0))
  tab = open_on(screen, "The Centenary")
  pick_card(tab, :whisper)
  expect tab.is_visible("Who whispers?") and tab.count(css(".move")) == 5
  expect tab.count(css(".of-walter .glimpse")) == 1
  house = tab.bounding_box(css(".stage"))
  for target in ["Walter, in the parlor", "June, in the parlor", "Undo", "Redo"] {
    expect_guests_uncovered(tab, screen)
    tab.tap(target)
    expect tab.bounding_box(css(".stage")) == house
  }

  wait(3s)
  expect_position(tab, "Gherkins", 2)
}

test "on a phone, every guest is uncovered at each pick, wherever the page was scrolled to" {
  set_time_limit(120s)
  tab = open_on(phone, each("The Centenary", "Banquet 1"))
  while not has_ended(tab) {
    tab.click(css(".diary h2"))
    tab.press("t")
    expect_guests_uncovered(tab)

    // A refusal makes the prompt longer, and a glance's is the longest.
    if tab.is_enabled(css(".is-glance")) {
      pick_card(tab, :glance)
      pick(tab, :june)
      expect_guests_uncovered(tab)
    }

    follow_hint(tab)
  }
}

test "on a phone, the toolbar clears the tallest thought bubble, even with the longest prompt" {
  set_time_limit(120s)
  tab = open_on(phone, "The Centenary")
  play(tab, [:whisper(:walter, :june), :remark(:june), :glance(:vivian, :walter)])
  tab.click(css(".diary h2"))
  tab.press("g")
  pick(tab, :felix)
  expect tab.count(css(".in-parlor.of-walter .glimpse span")) == 3
  expect tab.is_visible("Felix doesn’t know the secret yet.")
  expect_guests_uncovered(tab)
}

test "on a short phone, the toolbar clears six full bubbles in the parlor" {
  set_time_limit(120s)
  tab = open_on(short_phone, "Sunday Tea")
  type_invitation(tab, "Banquet", "2")
  play(tab, [:whisper(:felix, :gran), :remark(:gran), :whisper(:felix, :walter)])
  play(tab, [:whisper(:june, :vivian), :whisper(:gran, :pip)])
  pick_card(tab, :toast)
  expect tab.is_visible("Who raises a glass?") and tab.count(css(".in-parlor .glimpse")) == 6
  expect_guests_uncovered(tab, short_phone)
}

test "on a short phone, a bubble in the parlor and one on the porch are both clear" {
  set_time_limit(120s)
  tab = open_on(short_phone, "Sunday Tea")
  pick_card(tab, :whisper)
  expect tab.count(css(".in-parlor.of-walter .glimpse, .in-porch.of-felix .glimpse")) == 2
  expect_guests_uncovered(tab, short_phone, guests: 4)
}

test "on a phone, the toolbar stays in view at the foot of the page and at an ending" {
  set_time_limit(120s)
  tab = open_on(phone, "Sunday Tea")
  play(tab, [:whisper(:walter, :gran)])
  tab.scroll_by(css(".stage"), 0.0, 5000.0)
  expect tab.bounding_box(css(".stage")).y < -200.0
  expect is_within(tab.bounding_box(css("nav")), phone)
  play(tab, [:toast(:walter)])
  expect has_ended(tab)
  expect_tools_in_view(tab)
}

// A hint or a refused Redo.

test "on any screen, a hint or a refused Redo is in view once it's asked for, by button or by key" {
  set_time_limit(120s)
  screen = each(
    sized(342.0, 162.0),
    sized(375.0, 553.0),
    sized(664.0, 390.0),
    sized(683.0, 325.0),
    sized(1024.0, 600.0),
    sized(1280.0, 400.0),
  )
  tab = open_on(screen, "The Centenary")
  play(tab, [:whisper(:walter, :june), :remark(:june)])
  tab.click("Restart")
  play(tab, [:wait])
  for (tool, key, answer) in [("Hint", "h", "The elephant murmurs"), ("Redo", "y", "Can’t redo")] {
    for distance in [-5000.0, 5000.0] {
      for is_by_key in [true, false] {
        tab.scroll_by(css("html"), 0.0, distance)
        if is_by_key { tab.press(key) } else { tab.click(tool) }
        expect prompt_in(tab).contains(answer)
        expect_prompt_uncovered(tab, screen)
      }
    }
  }
}

test "a hint that's asked for at the top of a short screen is in view" {
  set_time_limit(120s)
  screen = each(sized(844.0, 390.0), sized(342.0, 162.0))
  tab = open_on(screen, "The Centenary")
  tab.scroll_by(css("html"), 0.0, -5000.0)
  tab.tap("Hint")
  expect tab.is_visible("“Have Walter whisper to June.”")
  expect_prompt_uncovered(tab, screen)
}

test "on a phone, a hint or a refused Redo is brought into view, and only if it's out of view" {
  set_time_limit(120s)
  (tool, answer) = each(("Hint", "The elephant murmurs"), ("Redo", "Can’t redo"))
  tab = open_on(phone, "The Centenary")
  play(tab, [:whisper(:walter, :june), :remark(:june)])
  tab.click("Restart")
  play(tab, [:wait])
  tab.scroll_by(css(".prompt"), 0.0, 5000.0)
  expect tab.bounding_box(css(".prompt")).y < 0.0
  tab.tap(tool)
  expect prompt_in(tab).contains(answer)
  expect_in_view_and_apart(tab.bounding_boxes(css("nav, .prompt")), phone)

  tab.scroll_by(css(".prompt"), 0.0, -5000.0)
  tab.tap(tool)
  expect_introduced(tab, "The Centenary", phone)
}

// Going to another gathering.

test "Next shows the new title and introduction on a phone, whichever way up it's held" {
  set_time_limit(120s)
  screen = each(phone, sized(phone.height, phone.width))
  tab = open_on(screen, "Sunday Tea")
  type_invitation(tab, "Banquet", "2")
  follow_hints_to_the_end(tab)
  expect tab.bounding_box(css(".intro")).y < 0.0
  tab.tap("Next: Banquet 3")
  expect_introduced(tab, "Banquet 3", screen)
}

test "on a phone, the album shows another gathering's introduction, and leaves this one's place" {
  set_time_limit(120s)
  tab = open_on(phone, "The Centenary")
  pick_card(tab, :whisper)
  house = tab.bounding_box(css(".stage"))
  expect house.y < 0.0
  open_gathering(tab, "The Centenary")
  expect tab.bounding_box(css(".stage")) == house
  if each(true, false) {
    open_gathering(tab, "Thin Walls")
    expect_introduced(tab, "Thin Walls", phone)
  } else {
    type_invitation(tab, "Dinner", "17")
    expect_introduced(tab, "Dinner 17", phone)
  }
}
