// Judging an evening: which ending it has, and who resents having heard last.
part of evening

pub fn Evening.ending(self) -> Ending? {
  claim (result is not none) == @is_over
  claim if result is some(ending) { @deserves(ending) }

  // The best ending is never given while any guest has a doubt about any other.
  claim if result == :together {
    every a in @party.guests {
      every b in @party.guests { @party.known.knows_that(a, b, a) }
    }
  }

  if @announcement is some(made) {
    slighted = @slighted()
    prove made.absent.is_empty() or made.absent.has(made.absent[0])
    prove made.unprepared.is_empty() or made.unprepared.has(made.unprepared[0])
    prove made.absent.is_empty() == (every guest in @party.guests { @heard_announcement(guest) })
    prove if made.absent.is_empty() { made.unprepared.is_empty() == @all_know(@in_private()) }
    prove slighted.is_empty() == not (@heard_last(:gran) or @heard_last(:vivian))
    return judge(made, slighted)
  }

  if @is_over { :unspoken } else { none }
}

// The proud relatives who heard last. A tie for last place counts.
pub fn Evening.slighted(self) -> List<Person> {
  claim every p: Person { result.has(p) == (p is :gran | :vivian and @heard_last(p)) }

  proof no_move_was_last(self)
  prove every p: Person {
    @party.known.knows(p) == (@in_private().knows(p) or @heard_announcement(p))
  }

  prove @party.in_the_dark().is_empty() == @all_know(@party.known)
  if not @party.in_the_dark().is_empty() { return [] }
  var last_to_hear = @latest_newcomers()
  prove if @announcement is some(made) and not made.unprepared.is_empty() {
    made.unprepared.has(made.unprepared[0]) and not @all_know(@in_private())
  }

  if @announcement is some(made) and not made.unprepared.is_empty() {
    last_to_hear = made.unprepared
  }

  prove every p: Person { last_to_hear.has(p) == @heard_last(p) } by {
    cases @all_know(@in_private())
  }

  last_to_hear.filter(guest => guest.is_proud)
}

// The newcomers of the last move that had any.
fn Evening.latest_newcomers(self) -> List<Person> {
  claim every p: Person {
    if @all_know(@in_private()) { result.has(p) == @heard_last(p) }
  }

  var latest = List<Person>()
  spec var quiet_since = 0
  for turn, beat in @beats {
    invariant 0 <= quiet_since <= turn and (quiet_since == 0) == latest.is_empty()
    invariant quiet_since == 0 or identical(latest, @beats[quiet_since - 1].newcomers)
    invariant every guest in @party.guests {
      @history[turn].knows(guest) == @history[quiet_since].knows(guest)
    }

    if not beat.newcomers.is_empty() {
      latest = beat.newcomers
      spec quiet_since = turn + 1
    }
  }

  prove every p: Person {
    if @all_know(@in_private()) { latest.has(p) == @heard_last(p) }
  } by {
    if quiet_since > 0 { one_move_is_last(self, quiet_since - 1, latest[0], p) }
  }

  latest
}
