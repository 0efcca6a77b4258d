// What's in view on small screens.
import test_tabs { BoundingBox, BrowserTab, css, open_tab }
import ./playing { follow_hint, is_within, open_gathering }

with test_tabs

fn open_on(screen: BoundingBox, title: Str) -> BrowserTab {
  tab = open_tab("/")
  tab.resize(screen.width.to_int_clamped(0, 9999), screen.height.to_int_clamped(0, 9999))
  tab.set_reduced_motion(true)  // Otherwise each step waits for the family to finish walking.
  open_gathering(tab, title)
  tab
}

fn expect_in_view_and_apart(boxes: [BoundingBox], screen: BoundingBox) {
  for at, box in boxes {
    expect is_within(box, screen) and not boxes[..at].any(other => other.overlaps(box))
  }
}

test "on a laptop, the house, the cards and the timetable are all in view, all through a game" {
  set_time_limit(120s)
  laptop = BoundingBox { x: 0.0, y: 0.0, width: 1366.0, height: 650.0 }
  tab = open_on(laptop, each("The Centenary", "Banquet 1"))
  while tab.count(css(".finale")) == 0 {
    expect tab.count(css(".timetable li")) == 6 and tab.count(css(".move")) == 5
    expect_in_view_and_apart(tab.bounding_boxes(css("h1, .stage, .move, .timetable li")), laptop)
    follow_hint(tab)
  }
}
