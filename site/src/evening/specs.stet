// The rules as the claims state them. None of this runs. It's kept apart from the code that it
// checks, however alike they look, so that one slip can't change both.
part of evening

// For playing a move.

spec fn Evening.allows(self, move: Move) -> Bool {
  has_card = match move {
    :whisper(_, _) => @hand.has(:whisper)
    :glance(_, _) => @hand.has(:glance)
    :remark(_) => @hand.has(:remark)
    :toast(_) | :wait => true
  }

  not @is_over and has_card and is_possible(@party, move)
}

pub spec fn could_notice(party: Party, move: Move, p: Person) -> Bool {
  match move {
    :whisper(a, b) => p == a or p == b or (party.is_with(p, a) and party.known.knows(p))
    :glance(a, b) => p == a or p == b
    :remark(a) => p == a or party.is_with(p, a)
    :toast(_) | :wait => false
  }
}

// Whether a move teaches a that b knows that c knows.
spec fn teaches(party: Party, move: Move, a: Person, b: Person, c: Person) -> Bool {
  match move {
    :whisper(speaker, listener) => party.whisper_teaches(speaker, listener, a, b, c)
    :glance(sender, receiver) => party.glance_teaches(sender, receiver, a, b, c)
    :remark(speaker) => party.remark_teaches(speaker, a, b, c)
    :toast(_) | :wait => false
  }
}

spec fn would_speak(party: Party, asked: Person?) -> Bool {
  any guest in party.guests {
    (guest is :pip | :vivian or guest == asked) and party.is_ready(guest)
  }
}

// The first of these courses has begun, and the news is out just if Pip or Vivian was ready in it.
// If there were none left, the evening is over with nothing said.
spec fn Evening.has_moved_on_from(self, courses: [Course]) -> Bool {
  next = courses.first() else return @is_over and @announcement is none
  is_blurted = would_speak(Party { ..@party, known: @in_private() }, none)
  identical(@party.course, next)
    and identical(@courses_to_come[..], courses[1..])
    and @is_over == is_blurted
    and (if is_blurted {
      @announcement is some(made) and made.speaker is :pip | :vivian
    })
}

spec fn Evening.has_spent(self, hand: [Card], spent: Card) -> Bool {
  every card: Card {
    held = hand.count(it => it == card)
    @hand.count(it => it == card) == if card == spent and held > 0 { held - 1 } else { held }
  }
}

spec fn Evening.has_recorded(self, before: Evening, move: Move) -> Bool {
  identical(@history, before.history + [@in_private()])
    and @beats.last() is some(beat)
    and beat.move == move
    and identical(@beats, before.beats + [beat])
}

spec fn Evening.has_same_past(self, other: Evening) -> Bool {
  identical(@party.guests, other.party.guests)
    and identical(@hand, other.hand)
    and identical(@beats, other.beats)
    and identical(@history, other.history)
}

// For judging an evening.

// How each ending comes about. No evening deserves two.
spec fn Evening.deserves(self, ending: Ending) -> Bool {
  made = @announcement else return ending == :unspoken
  is_toast = made.speaker is not :pip | :vivian
  is_toast_to_all = is_toast and (every guest in @party.guests { @heard_announcement(guest) })
  is_resented = @heard_last(:gran) or @heard_last(:vivian)
  match ending {
    :together => is_toast_to_all and not is_resented and @all_know(@in_private())
    :bombshell => is_toast_to_all and not is_resented and not @all_know(@in_private())
    :cold_shoulder => is_toast_to_all and is_resented
    :left_out => is_toast and not is_toast_to_all
    :blurted => made.speaker == :pip
    :scene => made.speaker == :vivian
    :unspoken => false
  }
}

// A guest heard last if they were in the dark until a move, or the announcement, left nobody so.
spec fn Evening.heard_last(self, person: Person) -> Bool {
  by_a_move = any turn in 0..@beats.size {
    not @history[turn].knows(person) and @all_know(@history[turn + 1])
  }

  by_the_announcement = not @in_private().knows(person) and @all_know(@party.known)
  @party.guests.has(person) and (by_a_move or by_the_announcement)
}

spec fn Evening.all_know(self, known: Knowledge) -> Bool {
  every guest in @party.guests { known.knows(guest) }
}
