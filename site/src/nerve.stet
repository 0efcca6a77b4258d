// When each relative is ready to say it out loud.
must not panic

import ./family { Person }
import ./knowledge { Mind }

// With this many listeners, Walter wants a second ally.
pub const crowd = 4

// All that a relative has to go on. Nobody else's mind is in it, so what the others really know
// can't affect the decision.
pub data Outlook { person: Person, mind: Mind, company: List<Person> }

// An ally is someone who, as this relative knows, knows that this relative knows.
pub fn Outlook.is_sure_of(self, ally: Person) -> Bool {
  ally != @person and @mind.knows_that(ally, @person)
}

// The other people who this relative knows are in on it, wherever they are.
pub fn Outlook.known_insiders(self) -> List<Person> {
  Person.all.filter(other => other != @person and @mind.knows_about(other))
}

// The people who count toward this relative's speaking up.
pub fn Outlook.support(self) -> List<Person> {
  match @person {
    :walter => @company.filter(other => @is_sure_of(other))
    :june => @company.filter(other => @mind.knows_about(other))
    :gran => @company.filter(other => @mind.knows_that(other, :walter))
    :felix => @company.filter(other => other == :gran and @is_sure_of(other))
    :vivian | :pip => @known_insiders()
  }
}

pub fn Outlook.support_needed(self) -> Int {
  match @person {
    :walter => if @company.size >= crowd { 2 } else { 1 }
    :june | :gran => @company.size
    :felix => 1
    :vivian => 2
    :pip => 3
  }
}

// Once anyone has taken Vivian into their confidence, she stops suspecting that she's the last.
pub fn Outlook.is_appeased(self) -> Bool {
  @person == :vivian and Person.all.any(other => @is_sure_of(other))
}

pub fn Outlook.is_ready(self) -> Bool {
  claim result == (@mind.knows_about(@person) and @company.size > 0 and @has_the_nerve())

  // Nobody speaks until they know that somebody else knows it too.
  claim if result and not @company.has(@person) {
    any other: Person {
      other != @person and (any third: Person { @mind.knows_that(other, third) })
    }
  }

  if not @mind.knows_about(@person) or @company.is_empty() or @is_appeased() { return false }
  @support().size >= @support_needed()
}

// Each relative's rule, as the page words it.
pub spec fn Outlook.has_the_nerve(self) -> Bool {
  match @person {
    :walter => @company.count(ally => ally != :walter and @mind.knows_that(ally, :walter))
      >= (if @company.size < 4 { 1 } else { 2 })
    :june => every other in @company { @mind.knows_about(other) }
    :gran => every other in @company { @mind.knows_that(other, :walter) }
    :felix => @company.has(:gran) and @mind.knows_that(:gran, :felix)
    :vivian => Person.all.count(other => other != :vivian and @mind.knows_about(other)) >= 2
      and (every other: Person { other == :vivian or not @mind.knows_that(other, :vivian) })
    :pip => Person.all.count(other => other != :pip and @mind.knows_about(other)) >= 3
  }
}
