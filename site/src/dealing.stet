// Deals a gathering from a seed.
//
// Players share invitations by their numbers, so whatever this deals for a seed must never change.
// That's why it has its own dice, and its own list of the family.
import ./family { Course, Person }
import ./gatherings { Gathering }
import ./moves { Card }
import ./wording { names }

const walters_family: List<Person> = [:june, :gran, :felix, :vivian, :pip]
const deck: List<Card> = [:whisper, :whisper, :whisper, :glance, :glance, :remark, :remark]
const most_in_side_room = 3

// An evening has at most one course from each row, and always one from the first and the last.
const menu: List<List<Text>> = [
  ["Coats off", "Sherry", "Hellos", "Cocktails", "Olives", "Cordial"],
  ["Soup", "Gherkins", "Melon", "Sardines", "Radishes", "Chowder"],
  ["Trout", "Pot roast", "Goose", "Meat loaf", "Dumplings", "Cold ham"],
  ["Trifle", "Cobbler", "Custard", "Cheese", "Jelly", "Plum tart"],
  ["Charades", "Slides", "Rummy", "Duets", "Dominoes", "Dishes"],
  ["Coffee", "Cocoa", "Nightcap", "Mints", "Brandy", "Goodbyes"],
]

const occasions: List<Text> = [
  "The new dill is in, and everyone has come to try it.",
  "It’s the cat’s birthday, or near enough.",
  "The gutters have been mended, which calls for a party.",
  "The good china is out, and nobody can say why.",
  "The piccalilli has come second at the county fair.",
  "The parlor has new wallpaper, very like the old.",
  "There’s a ham that won’t keep.",
  "It has rained all week, and there’s nowhere else to go.",
]

// This is the Mulberry32 generator.
type Dice { state: u32 }

fn Dice.below(edit self, limit: Int) -> Int {
  @state = @state +% 0x6d2b79f5
  var mixed = (@state ^ (@state >> 15)) *% (@state | 1)
  mixed = mixed ^ (mixed +% (mixed ^ (mixed >> 7)) *% (mixed | 61))
  Int(mixed ^ (mixed >> 14)) % limit
}

fn Dice.pick<T: Copy>(edit self, items: [T]) -> T { items[@below(items.size)] }

// Leaves the items in their order.
fn Dice.keep<T: Copy>(edit self, count: Int, items: [T]) -> List<T> {
  var kept: List<T> = items
  while kept.size > count { _ = kept.remove(@below(kept.size)) }
  kept
}

// It has `size` guests and as many courses. Most seeds give one that can't be won, or is too easy.
pub fn deal(title: Str, size: Int, seed: u32) -> Gathering {
  var dice = Dice { state: seed }
  guests = [Person.walter] + dice.keep(size - 1, walters_family)
  insiders = dice.keep(1 + dice.below(2), guests)
  cards = List.filled_by(size - 1 - dice.below(2), _ => dice.pick(deck))
  hand = [Card.whisper, :glance, :remark].flat_map(card => cards.filter(it => it == card))

  // The courses are seated from the last to the first, each unlike the one that follows it.
  var courses: List<Course> = [Course { title: dice.pick(menu[menu.size - 1]) }]
  for dishes in reverse menu[..1] + dice.keep(size - 2, menu[1..menu.size - 1]) {
    courses.insert(0, course_before(courses[0], dice.pick(dishes), guests, edit dice))
  }

  verb = if insiders.size == 1 { "arrives" } else { "arrive" }
  intro = "{dice.pick(occasions)} Only {names(insiders)} {verb} knowing about the sale."
  Gathering { title, intro, guests, insiders, hand, courses }
}

fn course_before(next: Course, title: Str, guests: [Person], edit dice: Dice) -> Course {
  loop {
    var course = Course { title }
    for guest in guests {
      match dice.below(4) {
        0 => course.kitchen.push(guest)
        1 => course.porch.push(guest)
        else => {}
      }
    }

    has_space = max(course.kitchen.size, course.porch.size) <= most_in_side_room
    if has_space and (course.kitchen != next.kitchen or course.porch != next.porch) {
      return course
    }
  }
}
