// The four ways in which the secret travels, and what each of them teaches whom.
must not panic

import ./family { Course, Person, Room }
import ./knowledge { Exchange, Knowledge }
import ./nerve { Outlook }

// The house at one moment.
pub data Party { guests: List<Person>, course: Course, known: Knowledge }

pub fn Party.people_in(self, room: Room) -> List<Person> {
  claim every p: Person {
    result.has(p) == (@guests.has(p) and @course.room_of(p) == room)
  }

  @guests.filter(guest => @course.room_of(guest) == room)
}

pub fn Party.is_with(self, guest: Person, speaker: Person) -> Bool {
  @guests.has(guest) and @course.room_of(guest) == @course.room_of(speaker)
}

pub fn Party.company_of(self, person: Person) -> List<Person> {
  claim every p: Person { result.has(p) == (p != person and @is_with(p, person)) }

  @guests.filter(guest => guest != person and @is_with(guest, person))
}

pub fn Party.outlook_of(self, person: Person) -> Outlook {
  // A relative goes by their own thoughts, and by just the other guests in their room.
  claim result.person == person
  claim every b: Person, c: Person {
    result.mind.knows_that(b, c) == @known.knows_that(person, b, c)
  }

  claim result.company
    == @guests.filter(p => p != person and @course.room_of(p) == @course.room_of(person))

  Outlook { person, mind: @known.mind_of(person), company: @company_of(person) }
}

pub fn Party.is_ready(self, person: Person) -> Bool {
  spec has_company = any other in @guests { other != person and @is_with(other, person) }
  claim result == (@known.knows(person) and has_company and @outlook_of(person).has_the_nerve())

  // Nobody acts until they know that somebody else knows it too.
  claim if result {
    any other: Person { other != person and @known.knows_about(person, other) }
  }

  @outlook_of(person).is_ready()
}

pub fn Party.would_toast(self, person: Person) -> Bool {
  claim result == (person is not :pip | :vivian and @is_ready(person))

  not person.is_impulsive and @is_ready(person)
}

// Changing what everybody else knows, in any way at all, doesn't change a relative's decision.
pub proof fn decides_from_own_view(party: Party, other: Knowledge, person: Person) {
  require identical(party.known.mind_of(person), other.mind_of(person))
  claim party.is_ready(person) == Party { ..party, known: other }.is_ready(person)
}

pub fn Party.in_the_dark(self) -> List<Person> {
  claim every p: Person { result.has(p) == (@guests.has(p) and not @known.knows(p)) }

  @guests.filter(guest => not @known.knows(guest))
}

// Anyone else in the room who already knows can tell what the whisper is about.
pub fn Party.whisper(edit self, speaker: Person, listener: Person) -> Exchange {
  proved require @known.knows(speaker)
  spec before = old self
  claim @is_seated_like(before)
  claim every a: Person, b: Person, c: Person {
    @known.knows_that(a, b, c)
      == (before.known.knows_that(a, b, c) or before.whisper_teaches(speaker, listener, a, b, c))
  }

  claim @known.knows_that(speaker, listener, speaker)
  claim @known.knows_that(listener, speaker, listener)

  // Only the pair gain an ally, and only the listener can be hearing it for the first time.
  claim every a: Person, ally: Person {
    if @has_new_ally(before, a, ally) {
      (a, ally) == (speaker, listener) or (a, ally) == (listener, speaker)
    }
  }

  claim every p: Person { p == listener or @known.knows(p) == before.known.knows(p) }

  // A witness sees each of the pair take it in.
  claim every p: Person {
    if before.is_with(p, speaker) and before.known.knows(p) {
      @known.knows_that(p, speaker, listener) and @known.knows_that(p, listener, speaker)
    }
  }

  // Unless the speaker is a gossip, nobody finds out about anyone but the pair.
  claim every a: Person, b: Person {
    speaker.is_gossip
      or b == speaker
      or b == listener
      or @known.knows_about(a, b) == before.known.knows_about(a, b)
  }

  // Apart from the pair, only such witnesses learn anything.
  claim every p: Person {
    p == speaker
      or p == listener
      or (before.is_with(p, speaker) and before.known.knows(p))
      or @known.agrees_with(before.known, p)
  }

  exchange = Exchange {
    circle: [speaker, listener],
    witnesses: @company_of(speaker).filter(other => other != listener and @known.knows(other)),
    named: @guests.filter(
      other => speaker.is_gossip
        and other != speaker
        and other != listener
        and @known.knows_about(speaker, other)
    ),
  }

  // Comparing the exchange with the rule, before it's shared, makes the proof much shorter.
  prove every a: Person, b: Person, c: Person {
    @known.will_know(exchange, a, b, c)
      == (@known.knows_that(a, b, c) or @whisper_teaches(speaker, listener, a, b, c))
  }

  @known.share(exchange)
  exchange
}

// Whether a whisper teaches a that b knows that c knows.
pub spec fn Party.whisper_teaches(
  self,
  speaker: Person,
  listener: Person,
  a: Person,
  b: Person,
  c: Person,
) -> Bool {
  pair = [speaker, listener]
  if pair.has(c) {
    is_witness = @is_with(a, speaker) and @known.knows(a)
    (pair.has(a) or is_witness) and (pair.has(b) or b == a)
  } else {
    is_named = speaker == :felix and @guests.has(c) and @known.knows_about(speaker, c)
    is_named and pair.has(a) and (pair.has(b) or b == c)
  }
}

// A glance means nothing to someone who doesn't know. The sender only counts on its being
// understood if they already know that the other person knows.
pub fn Party.glance(edit self, sender: Person, receiver: Person) -> Exchange {
  proved require @known.knows(sender)
  spec before = old self
  claim @is_seated_like(before)
  claim every a: Person, b: Person, c: Person {
    @known.knows_that(a, b, c)
      == (before.known.knows_that(a, b, c) or before.glance_teaches(sender, receiver, a, b, c))
  }

  claim if before.known.knows(receiver) { @known.knows_about(receiver, sender) }
  claim if before.known.knows_about(sender, receiver) {
    @known.knows_that(sender, receiver, sender) and @known.knows_that(receiver, sender, receiver)
  }

  // A sender who wasn't sure of the receiver can't tell whether it was understood.
  claim before.known.knows_about(sender, receiver) or @known.agrees_with(before.known, sender)

  // It has no witnesses, and it never gives the secret away.
  claim every p: Person {
    p == sender or (p == receiver and before.known.knows(p)) or @known.agrees_with(before.known, p)
  }

  exchange = if @known.knows_about(sender, receiver) {
    Exchange { circle: [sender, receiver] }
  } else if @known.knows(receiver) {
    Exchange { circle: [sender], witnesses: [receiver] }
  } else {
    Exchange {}
  }

  @known.share(exchange)
  exchange
}

// Whether a glance teaches a that b knows that c knows.
pub spec fn Party.glance_teaches(
  self,
  sender: Person,
  receiver: Person,
  a: Person,
  b: Person,
  c: Person,
) -> Bool {
  pair = [sender, receiver]
  if @known.knows_about(sender, receiver) {
    pair.has(a) and pair.has(b) and pair.has(c)
  } else {
    @known.knows(receiver) and a == receiver and pair.has(b) and c == sender
  }
}

// Everyone in the room overhears a remark, and each of them can't tell whether anyone else did.
pub fn Party.remark(edit self, speaker: Person) -> Exchange {
  proved require @known.knows(speaker)
  spec before = old self
  claim @is_seated_like(before)
  claim every a: Person, b: Person, c: Person {
    @known.knows_that(a, b, c)
      == (before.known.knows_that(a, b, c) or before.remark_teaches(speaker, a, b, c))
  }

  claim every p: Person {
    if before.is_with(p, speaker) { @known.knows_about(p, speaker) }
  }

  claim every p: Person {
    p == speaker or before.is_with(p, speaker) or @known.agrees_with(before.known, p)
  }

  // Nobody finds out who overheard it, at any level: neither what another listener now knows, nor
  // that anyone knows of one.
  claim every a: Person, listener: Person, other: Person {
    if listener != a and listener != speaker {
      @known.knows_that(a, listener, other) == before.known.knows_that(a, listener, other)
        and @known.knows_that(a, other, listener) == before.known.knows_that(a, other, listener)
    }
  }

  // It teaches the speaker nothing, and hands nobody an ally.
  claim @known.agrees_with(before.known, speaker)
  claim every a: Person, ally: Person { not @has_new_ally(before, a, ally) }

  exchange = Exchange { circle: [speaker], witnesses: @company_of(speaker) }
  @known.share(exchange)
  exchange
}

// Whether a remark teaches a that b knows that c knows.
pub spec fn Party.remark_teaches(self, speaker: Person, a: Person, b: Person, c: Person) -> Bool {
  @is_with(a, speaker) and (b == a or b == speaker) and (c == b or c == speaker)
}

// A public announcement informs exactly the people in the room.
pub fn Party.announce(edit self, room: Room) {
  spec before = old self
  spec audience = before.people_in(room)
  claim @is_seated_like(before)
  claim every a: Person, b: Person, c: Person {
    @known.knows_that(a, b, c)
      == (before.known.knows_that(a, b, c)
        or (audience.has(a) and audience.has(b) and audience.has(c)))
  }

  @known.share(Exchange { circle: @people_in(room) })
}

pub spec fn Party.is_seated_like(self, other: Party) -> Bool {
  identical(@guests, other.guests) and identical(@course, other.course)
}

spec fn Party.has_new_ally(self, before: Party, person: Person, ally: Person) -> Bool {
  ally != person
    and @known.knows_that(person, ally, person)
    and not before.known.knows_that(person, ally, person)
}
