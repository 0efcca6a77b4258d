// Small pieces of English.
import ./family { Person }

pub fn names(people: [Person]) -> Text {
  last = people.last() else return "nobody"
  if people.size == 1 { return last.title }
  others = people[..people.size - 1].map(person => person.title).join(", ")
  "{others} and {last.title}"
}

expect names([]) == "nobody"
expect names([:pip]) == "Pip"
expect names([:walter, :june, :gran]) == "Walter, June and Gran"
