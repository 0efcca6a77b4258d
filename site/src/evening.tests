import ./samples { game_after, sunday_tea }

// The whole family comes, and only Walter knows.
fn evening_of(courses: [Course], moves: [Move]) -> Evening {
  hand: List<Card> = [:whisper, :whisper, :whisper, :glance, :glance, :remark]
  gathering = Gathering {
    title: "",
    intro: "",
    guests: Person.all,
    insiders: [:walter],
    hand,
    courses,
  }

  game_after(gathering, moves)
}

test "a toast to a family that's prepared and all there sends the elephant away" {
  var evening = sunday_tea([])
  expect evening.elephant_tons() == 2
  evening.play(:whisper(:walter, :gran))
  expect evening.elephant_tons() == 3 and evening.hand == [:whisper]
  evening.play(:whisper(:gran, :june))
  expect evening.elephant_tons() == 4 and evening.ending() is none
  evening.play(:toast(:walter))
  expect evening.elephant_tons() == 0 and evening.ending() == :together
}

test "Gran resents hearing last, by a whisper or by the toast" {
  expect sunday_tea([:whisper(:walter, :june), :whisper(:walter, :gran), :toast(:walter)]).ending()
    == :cold_shoulder
  expect sunday_tea([:whisper(:walter, :june), :wait, :toast(:walter)]).ending() == :cold_shoulder
}

test "a tie for last place counts as last" {
  evening = evening_of([Course { title: "" }], [:remark(:walter)])
  expect evening.slighted() == [:gran, :vivian]
}

test "June is only shocked to hear it first in the toast" {
  expect sunday_tea([:whisper(:walter, :gran), :wait, :toast(:walter)]).ending() == :bombshell
}

test "someone who misses the toast goes on keeping the secret" {
  evening = sunday_tea([:whisper(:walter, :gran), :toast(:walter)])
  expect evening.announcement
    == Announcement { speaker: :walter, absent: [:felix], unprepared: [:june] }
  expect evening.ending() == :left_out and evening.elephant_tons() == 1
}

test "a toast by someone who isn't ready only uses up the time" {
  expect sunday_tea([:toast(:walter)]).party == sunday_tea([:wait]).party
  expect sunday_tea([:wait, :wait, :wait]).ending() is none
  expect sunday_tea([:wait, :wait, :wait, :toast(:walter)]).ending() == :unspoken
}

test "Vivian speaks unasked, to the room that she's in before anyone moves" {
  apart = Course { title: "", porch: [:gran, :pip] }
  evening =
    evening_of([apart, apart, Course { title: "" }], [:remark(:walter), :whisper(:walter, :june)])
  expect evening.ending() == :scene
  expect evening.party.in_the_dark() == [:gran, :pip]
}

test "Pip holds it in until she has company" {
  inside = Course { title: "", kitchen: [:vivian] }
  outside = Course { ..inside, porch: [:pip] }
  var evening = evening_of(
    [inside, outside, outside, outside, inside],
    [:remark(:walter), :glance(:june, :pip), :glance(:gran, :pip)],
  )
  expect evening.ending() is none
  evening.play(:wait)
  expect evening.ending() == :blurted
}

test "Vivian gets in ahead of Pip when one whisper at the Centenary sets them both off" {
  var evening = game_after(gatherings.the_seven[6], [:wait, :wait, :wait, :wait, :remark(:walter)])
  var after_whisper = copy evening.party
  if after_whisper.known.knows(:felix) { _ = after_whisper.whisper(:felix, :june) }
  expect after_whisper.is_ready(:pip) and after_whisper.is_ready(:vivian)
  evening.play(:whisper(:felix, :june))
  expect evening.ending() == :scene
}

test "a move that can't be made is refused" {
  expect sunday_tea([:whisper(:june, :gran)]) fails Refusal.in_the_dark(:june)
  expect sunday_tea([:whisper(:walter, :felix)]) fails Refusal.out_of_reach(:felix)
  expect sunday_tea([:whisper(:walter, :walter)]) fails Refusal.out_of_reach(:walter)
  expect sunday_tea([:whisper(:walter, :pip)]) fails Refusal.not_invited(:pip)
  expect sunday_tea([:toast(:felix)]) fails Refusal.alone(:felix)
  expect sunday_tea([:remark(:walter)]) fails Refusal.none_left
  expect sunday_tea([:wait, :wait, :wait, :wait, :wait]) fails Refusal.too_late
}

test "a glance goes through one doorway, but not two" {
  courses = [Course { title: "", kitchen: [:walter], porch: [:pip] }]
  expect evening_of(courses, [:glance(:walter, :june)]).beats.size == 1
  expect evening_of(courses, [:glance(:walter, :pip)]) fails Refusal.out_of_reach(:pip)
}
