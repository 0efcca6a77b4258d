import test_tabs { BoundingBox, css, open_tab }
import ./playing { open_gathering }

with test_tabs

fn is_within(inner: BoundingBox, outer: BoundingBox) -> Bool {
  outer.x <= inner.x
    and outer.y <= inner.y
    and inner.x + inner.width <= outer.x + outer.width
    and inner.y + inner.height <= outer.y + outer.height
}

test "the three who take their martinis in the kitchen can all be seen" {
  set_time_limit(120s)
  tab = open_tab("/")
  open_gathering(tab, "Vivian Drops In")
  kitchen = tab.bounding_box(css(".timetable li:nth-child(2) .kitchen"))
  heads = tab.bounding_boxes(css(".timetable li:nth-child(2) .kitchen .cameo"))
  expect heads.map(head => is_within(head, kitchen)) == [true, true, true]
}
