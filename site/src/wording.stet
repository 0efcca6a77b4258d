// Small pieces of English.
import ./family { Person }

pub fn names(people: [Person]) -> Text {
  last = people.last() else return "nobody"
  if people.size == 1 { return last.title }
  others = people[..people.size - 1].map(person => person.title).join(", ")
  "{others} and {last.title}"
}

// Names with a verb that agrees with them.
pub fn they(people: [Person], verb: Str) -> Text {
  if people.size > 1 { "{names(people)} {verb}" } else { "{names(people)} {verb}s" }
}

expect they([:pip], "know") == "Pip knows"
expect they([:gran, :pip], "know") == "Gran and Pip know"
expect names([]) == "nobody"
expect names([:pip]) == "Pip"
expect names([:walter, :june, :gran]) == "Walter, June and Gran"
