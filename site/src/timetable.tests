import test_tabs { BrowserTab, css, open_tab }
import ./family { Room }
import ./gatherings { Gathering }
import ./invitations { Kind }
import ./playing { is_within, open_gathering, type_invitation }

with test_tabs

test "the three who take their martinis in the kitchen can all be seen" {
  set_time_limit(120s)
  tab = open_tab("/")
  open_gathering(tab, "Vivian Drops In")
  kitchen = tab.bounding_box(css(".timetable li:nth-child(2) .kitchen"))
  heads = tab.bounding_boxes(css(".timetable li:nth-child(2) .kitchen .cameo"))
  expect heads.map(head => is_within(head, kitchen)) == [true, true, true]
}

fn expect_faces_in_their_rooms(tab: BrowserTab, gathering: Gathering) {
  plans = Room.all.map(room => tab.bounding_boxes(css(".timetable .{room.name}")))
  for guest in gathering.guests {
    heads = tab.bounding_boxes(css(".timetable .of-{guest.name}"))
    expect heads.size == gathering.courses.size
    for at, course in gathering.courses {
      expect is_within(heads[at], plans[Int(course.room_of(guest))][at])
    }
  }

  expect not tab.overflows_horizontally(css("html, .plan"))
}

test "every guest's whole face is in their room, in every course and on any size of screen" {
  set_time_limit(120s)
  (width, height) = each((320, 568), (768, 1024), (1280, 720), (1920, 1080))
  tab = open_tab("/")
  tab.resize(width, height)
  tab.set_reduced_motion(true)  // Otherwise each step waits for the family to finish walking.
  for gathering in gatherings.the_seven {
    open_gathering(tab, gathering.title)
    expect_faces_in_their_rooms(tab, gathering)
  }
}

test "every face is in its room with three in the kitchen and three on the porch" {
  set_time_limit(120s)
  (width, height) = each((320, 568), (768, 1024), (1366, 650), (1920, 1080))
  crowded = Kind.banquet.invitations().first_where(
    it => it.gathering().courses.any(course => course.kitchen.size + course.porch.size == 6)
  ) else panic("no Banquet leaves the parlor empty")
  tab = open_tab("/")
  tab.resize(width, height)
  type_invitation(tab, "Banquet", "{crowded.number}")
  expect_faces_in_their_rooms(tab, crowded.gathering())
}
