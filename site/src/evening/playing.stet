// Playing a move: whether it's allowed, what it teaches, who then speaks, and the next course.
part of evening

pub fn Evening.refusal(self, card: Card, people: [Person]) -> Refusal? {
  if @is_over { return :too_late }
  if card.is_limited() and not @hand.has(card) { return :none_left }
  objection(@party, card, people)
}

pub fn Evening.play(edit self, move: Move) {
  claim if old @is_over { fails }
  claim succeeds == (old self).allows(move)
  claim if fails { identical(self, old self) }

  // The move teaches just what its rule says. Only an announcement can add to that.
  claim if succeeds {
    every a: Person, b: Person, c: Person {
      @in_private().knows_that(a, b, c)
        == (old @party.known.knows_that(a, b, c) or teaches(old @party, move, a, b, c))
    }
  }

  // There's a chance to speak right after the move. If nobody takes it, the next course begins and
  // brings another, or else everyone goes home.
  claim if succeeds {
    after_move = Party { ..old @party, known: @in_private() }
    if would_speak(after_move, move.asked()) {
      @announcement is not none and identical(@party.course, old @party.course)
    } else {
      @has_moved_on_from(old @courses_to_come)
    }
  }

  // A move uses up its card, if it has one, and the guests stay the same.
  claim identical(@party.guests, old @party.guests)
  claim if succeeds { @has_spent(old @hand, move.card()) }

  // The endings are judged by the record, so a move adds itself to that and rewrites none of it.
  claim if succeeds { @has_recorded(old self, move) }

  // Nobody but Pip and Vivian speaks without being asked.
  claim if succeeds and @announcement is some(made) {
    made.speaker is :pip | :vivian or move == :toast(made.speaker)
  }

  // Nobody learns anything unless they had a part in the move, were in the room where it was made,
  // or heard the announcement that it led to.
  claim every p: Person {
    could_notice(old @party, move, p)
      or @heard_announcement(p)
      or @party.known.agrees_with(old @party.known, p)
  }

  @play_within_course(move)
  if not @is_over { @serve_next_course() }
}

// The evening as a move leaves it, before anyone walks on to the next course.
pub fn Evening.just_after(self, move: Move) -> Evening {
  claim succeeds == @allows(move)
  claim if succeeds {
    result.party.is_seated_like(@party)
      and result.course_index == @course_index
      and identical(result.courses_to_come, @courses_to_come)
      and result.has_recorded(self, move)
      and result.has_spent(@hand, move.card())
  }

  claim if succeeds {
    every a: Person, b: Person, c: Person {
      result.in_private().knows_that(a, b, c)
        == (@party.known.knows_that(a, b, c) or teaches(@party, move, a, b, c))
    }
  }

  var paused = copy self
  paused.play_within_course(move)
  paused
}

// The move, and the chance to speak that follows it. After the last course, everyone goes home.
fn Evening.play_within_course(edit self, move: Move) {
  if @refusal(move.card(), move.people()) is some(refusal) { fail refusal }
  @make(move)
  @let_someone_speak(move.asked())
  if @courses_to_come.is_empty() { @is_over = true }
}

fn Evening.make(edit self, move: Move) {
  proved require @allows(move)
  claim not @is_over and @party.is_seated_like(old @party) and @has_recorded(old self, move)
  claim identical(@courses_to_come, old @courses_to_come) and @has_spent(old @hand, move.card())
  claim every a: Person, b: Person, c: Person {
    @in_private().knows_that(a, b, c)
      == (old @party.known.knows_that(a, b, c) or teaches(old @party, move, a, b, c))
  }

  claim every p: Person {
    could_notice(old @party, move, p) or @party.known.agrees_with(old @party.known, p)
  }

  if @hand.find(move.card()) is some(at) { _ = @hand.remove(at) }
  @beats.push(act_out(edit @party, move))
  @history = proof_only(@history + [@party.known])
}

fn act_out(edit party: Party, move: Move) -> Beat {
  proved require is_possible(party, move)
  claim party.is_seated_like(old party) and result.move == move
  claim every p: Person {
    result.newcomers.has(p)
      == (party.guests.has(p) and not old party.known.knows(p) and party.known.knows(p))
  }

  claim every a: Person, b: Person, c: Person {
    party.known.knows_that(a, b, c)
      == (old party.known.knows_that(a, b, c) or teaches(old party, move, a, b, c))
  }

  claim every p: Person {
    could_notice(old party, move, p) or party.known.agrees_with(old party.known, p)
  }

  in_the_dark = party.in_the_dark()
  exchange = match move {
    :whisper(speaker, listener) => party.whisper(speaker, listener)
    :glance(sender, receiver) => party.glance(sender, receiver)
    :remark(speaker) => party.remark(speaker)
    :toast(_) | :wait => Exchange {}
  }

  Beat { move, exchange, newcomers: in_the_dark.filter(guest => party.known.knows(guest)) }
}

fn Evening.serve_next_course(edit self) {
  require not @is_over
  proved require @course_index < @beats.size and not @courses_to_come.is_empty()
  claim @has_same_past(old self) and @has_moved_on_from(old @courses_to_come)
  claim every p: Person {
    @heard_announcement(p) or @party.known.agrees_with(old @party.known, p)
  }

  @party.course = @courses_to_come.remove(0)
  @course_index += 1

  // Someone who was bursting with it in an empty room may have company now.
  @let_someone_speak(none)
}

fn Evening.let_someone_speak(edit self, asked: Person?) {
  require not @is_over
  claim @is_over or identical(self, old self)
  claim @has_same_past(old self) and @party.is_seated_like(old @party)
  claim identical(@courses_to_come, old @courses_to_come)

  // The news comes out just when a guest is ready, and has been asked or doesn't wait to be.
  claim @is_over == would_speak(old @party, asked)
  claim @is_over == (@announcement is not none)
  claim if @announcement is some(made) {
    (made.speaker.is_impulsive or made.speaker == asked) and (old @party).is_ready(made.speaker)
  }

  claim every p: Person {
    @heard_announcement(p) or @party.known.agrees_with(old @party.known, p)
  }

  speaker = @party.guests.first_where(
    guest => (guest.is_impulsive or guest == asked) and @party.is_ready(guest)
  ) else return
  prove every a: Person, b: Person, c: Person {
    @party.known.knows_that(a, b, c) == @in_private().knows_that(a, b, c)
  }

  @is_over = true
  @announcement = speak_up(edit @party, speaker)
  prove every a: Person, b: Person, c: Person {
    @party.known.knows_that(a, b, c)
      == (@history[@beats.size].knows_that(a, b, c)
        or (@party.is_with(a, speaker)
          and @party.is_with(b, speaker)
          and @party.is_with(c, speaker)))
  }

  prove every p: Person { @heard_announcement(p) == @party.is_with(p, speaker) }
}

fn speak_up(edit party: Party, speaker: Person) -> Announcement {
  spec before = old party
  claim party.is_seated_like(before) and result.speaker == speaker
  claim every a: Person, b: Person, c: Person {
    party.known.knows_that(a, b, c)
      == (before.known.knows_that(a, b, c)
        or (party.is_with(a, speaker) and party.is_with(b, speaker) and party.is_with(c, speaker)))
  }

  claim every p: Person {
    result.absent.has(p) == (party.guests.has(p) and not party.is_with(p, speaker))
      and result.unprepared.has(p) == (party.is_with(p, speaker) and not before.known.knows(p))
  }

  announcement = Announcement {
    speaker,
    absent: party.guests.filter(guest => not party.is_with(guest, speaker)),
    unprepared: party.in_the_dark().filter(guest => party.is_with(guest, speaker)),
  }

  party.announce(party.course.room_of(speaker))
  announcement
}
