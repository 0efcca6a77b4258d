// Who knows the secret, who knows that they know, and who knows that.
must not panic

import ./family { Person, family_size }

// One occasion on which the secret comes up.
pub data Exchange {
  // These people share the secret openly, so each of them sees the others take it in.
  circle: List<Person> = [],
  // These people notice the circle, but nobody notices them, not even another witness.
  witnesses: List<Person> = [],
  // The circle is told that these people know too. The witnesses don't catch the names.
  named: List<Person> = [],
}

pub fn Exchange.involves(self, person: Person) -> Bool {
  @circle.has(person) or @witnesses.has(person)
}

// Whether someone who is involved finds out that `other` knows that `third` knows.
fn Exchange.shows(self, thinker: Person, other: Person, third: Person) -> Bool {
  is_revealed = @circle.has(third) or (@circle.has(thinker) and @named.has(third))
  if other == third { return is_revealed or other == thinker }
  is_revealed and (other == thinker or @circle.has(other))
}

// All that one person knows. The cell [b][c] says that they know that b knows that c knows.
// Whoever knows the secret knows that they do, so [b][b] just says that they know that b knows.
pub type Mind { cells: List<List<Bool>> }
  claim @cells.size == family_size
  claim every row in @cells { row.size == family_size }

fn Mind.blank() -> Mind {
  Mind { cells: List.filled(family_size, List.filled(family_size, false)) }
}

pub fn Mind.knows_that(self, other: Person, third: Person) -> Bool {
  @cells[Int(other)][Int(third)]
}

pub fn Mind.knows_about(self, other: Person) -> Bool { @knows_that(other, other) }

fn Mind.after(self, thinker: Person, exchange: Exchange) -> Mind {
  claim every b: Person, c: Person {
    result.knows_that(b, c) == (@knows_that(b, c) or exchange.shows(thinker, b, c))
  }

  Mind {
    cells: Person.all.map(
      b => Person.all.map(c => @knows_that(b, c) or exchange.shows(thinker, b, c))
    ),
  }
}

pub type Knowledge { minds: List<Mind> }
  claim @minds.size == family_size
  // Nobody is ever wrong about what somebody else knows.
  claim every a: Person, b: Person, c: Person {
    if @knows_that(a, b, c) { @knows_about(b, c) and @knows(c) }
  }
  // A thought never appears without the thoughts that it's nested in.
  claim every a: Person, b: Person, c: Person {
    if @knows_that(a, b, c) { @knows(a) and @knows_about(a, b) and @knows_about(a, c) }
  }

pub fn Knowledge.new() -> Knowledge { Knowledge { minds: List.filled(family_size, Mind.blank()) } }

pub fn Knowledge.mind_of(self, person: Person) -> read Mind { @minds[Int(person)] }

// The first level: a knows the secret.
pub fn Knowledge.knows(self, a: Person) -> Bool { @knows_that(a, a, a) }

// The second level: a knows that b knows.
pub fn Knowledge.knows_about(self, a: Person, b: Person) -> Bool { @knows_that(a, b, b) }

// The third level: a knows that b knows that c knows.
pub fn Knowledge.knows_that(self, a: Person, b: Person, c: Person) -> Bool {
  @minds[Int(a)].knows_that(b, c)
}

pub fn Knowledge.share(edit self, exchange: Exchange) {
  proved require every person in exchange.named { @knows(person) }

  // Only the participants and the witnesses learn anything.
  claim every a: Person { exchange.involves(a) or @agrees_with(old self, a) }

  // They learn just what the exchange shows them, and forget nothing.
  claim every a: Person, b: Person, c: Person {
    @knows_that(a, b, c) == (old self).will_know(exchange, a, b, c)
  }

  prove every a: Person, b: Person, c: Person { @will_be_sound(exchange, a, b, c) }

  @minds = @minds_after(exchange)
}

fn Knowledge.minds_after(self, exchange: Exchange) -> List<Mind> {
  claim result.size == family_size
  claim every a: Person, b: Person, c: Person {
    result[Int(a)].knows_that(b, c) == @will_know(exchange, a, b, c)
  }

  Person.all.map(thinker => {
    mind = @minds[Int(thinker)]
    if exchange.involves(thinker) { mind.after(thinker, exchange) } else { mind }
  })
}

// Whether one person knows the same in both, at all three levels.
pub spec fn Knowledge.agrees_with(self, other: Knowledge, a: Person) -> Bool {
  every b: Person, c: Person { @knows_that(a, b, c) == other.knows_that(a, b, c) }
}

pub spec fn Knowledge.includes(self, other: Knowledge) -> Bool {
  every a: Person, b: Person, c: Person {
    if other.knows_that(a, b, c) { @knows_that(a, b, c) }
  }
}

pub spec fn Knowledge.will_know(self, exchange: Exchange, a: Person, b: Person, c: Person) -> Bool {
  @knows_that(a, b, c) or (exchange.involves(a) and exchange.shows(a, b, c))
}

// Whether one thought will keep the claims of Knowledge after an exchange.
spec fn Knowledge.will_be_sound(self, exchange: Exchange, a: Person, b: Person, c: Person) -> Bool {
  if @will_know(exchange, a, b, c) {
    @will_know(exchange, b, c, c)
      and @will_know(exchange, c, c, c)
      and @will_know(exchange, a, a, a)
      and @will_know(exchange, a, b, b)
      and @will_know(exchange, a, c, c)
  }
}
