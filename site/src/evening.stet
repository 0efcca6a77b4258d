// One game: a move in each course, until somebody says it out loud or everybody goes home.
must not panic

import ./endings { Announcement, Ending, judge }
import ./family { Course, Person }
import ./gatherings { Gathering }
import ./knowledge { Exchange, Knowledge }
import ./moves { Card, Move, Refusal, is_possible, objection }
import ./party { Party }

// A move that has been made. `newcomers` first heard the secret by it.
pub data Beat { move: Move, exchange: Exchange, newcomers: List<Person> }

pub type Evening {
  pub readonly party: Party,
  pub readonly hand: List<Card>,
  // The place of the current course in the timetable, from 0.
  pub readonly course_index: Int = 0,
  pub readonly courses_to_come: List<Course>,
  pub readonly beats: List<Beat> = [],
  pub readonly announcement: Announcement? = none,
  pub readonly is_over: Bool = false,
  // What was known on arrival and after each move, leaving out what an announcement taught.
  history: ProofOnly<List<Knowledge>>,
}
  claim @history.size == @beats.size + 1
  claim 0 <= @course_index <= @beats.size
  claim if @announcement is none { identical(@party.known, @in_private()) }
  // An announcement informs exactly the people in the room, and only about each other. They all
  // know that they all know that they all know.
  claim every a: Person, b: Person, c: Person {
    @party.known.knows_that(a, b, c) == (@in_private().knows_that(a, b, c) or @all_heard(a, b, c))
  }
  // Whoever spoke was ready beforehand, in the company that they had.
  claim if @announcement is some(made) {
    @party.guests.has(made.speaker)
      and Party { ..@party, known: @in_private() }.is_ready(made.speaker)
  }
  claim @is_over or @announcement is none
  // The absent are just the guests who missed it. The unprepared are those to whom it was news.
  claim if @announcement is some(made) {
    every p: Person {
      made.absent.has(p) == (@party.guests.has(p) and not @heard_announcement(p))
        and made.unprepared.has(p) == (@heard_announcement(p) and not @in_private().knows(p))
    }
  }
  // A move's newcomers are just the guests who first heard the secret by it.
  claim every turn in 0..@beats.size {
    every p: Person {
      @beats[turn].newcomers.has(p)
        == (@party.guests.has(p) and not @history[turn].knows(p) and @history[turn + 1].knows(p))
    }
  }
  // Whoever has known the secret has known it ever since.
  claim every later in 0..@history.size {
    every earlier in 0..later {
      every p: Person {
        if @history[earlier].knows(p) { @history[later].knows(p) }
      }
    }
  }
  // Nobody forgets anything.
  claim every method { @party.known.includes(old @party.known) }
  // The count of courses goes up just as the ones to come run down.
  claim every method {
    @course_index + @courses_to_come.size == old @course_index + old @courses_to_come.size
  }

pub fn Evening.new(gathering: Gathering) -> Evening {
  // The insiders arrive knowing the secret, and nobody knows anything about anybody else.
  claim every a: Person, b: Person, c: Person {
    result.party.known.knows_that(a, b, c) == (gathering.insiders.has(a) and b == a and c == a)
  }

  claim not result.is_over and result.beats.is_empty() and result.course_index == 0
  claim result.party.guests == gathering.guests and result.hand == gathering.hand
  claim [result.party.course] + result.courses_to_come == gathering.courses

  var known = Knowledge()
  for arrived, insider in gathering.insiders {
    invariant every a: Person, b: Person, c: Person {
      known.knows_that(a, b, c) == (gathering.insiders[..arrived].has(a) and b == a and c == a)
    }

    known.share(Exchange { circle: [insider] })
  }

  spec on_arrival = known
  Evening {
    party: Party { guests: gathering.guests, course: gathering.courses[0], known },
    hand: gathering.hand,
    courses_to_come: gathering.courses[1..],
    history: proof_only([on_arrival]),
  }
}

pub fn Evening.refusal(self, card: Card, people: [Person]) -> Refusal? {
  if @is_over { return :too_late }
  if card.is_limited() and not @hand.has(card) { return :none_left }
  objection(@party, card, people)
}

spec fn Evening.allows(self, move: Move) -> Bool {
  has_card = match move {
    :whisper(_, _) => @hand.has(:whisper)
    :glance(_, _) => @hand.has(:glance)
    :remark(_) => @hand.has(:remark)
    :toast(_) | :wait => true
  }

  not @is_over and has_card and is_possible(@party, move)
}

// The page asks for a card, and then for one person at a time, and may refuse each of those picks.
// They all get through just when the whole move is allowed.
pub proof fn picks_lead_to_allowed_moves(evening: Evening, move: Move) {
  spec people = move.people()
  claim evening.allows(move)
    == (every picked in 0..=people.size { evening.refusal(move.card(), people[..picked]) is none })
}

pub fn Evening.play(edit self, move: Move) {
  claim if old @is_over { fails }
  claim succeeds == (old self).allows(move)
  claim if fails { identical(self, old self) }

  // The move teaches just what its rule says. Only an announcement can add to that.
  claim if succeeds {
    every a: Person, b: Person, c: Person {
      @in_private().knows_that(a, b, c)
        == (old @party.known.knows_that(a, b, c) or teaches(old @party, move, a, b, c))
    }
  }

  // There's a chance to speak right after the move. If nobody takes it, the next course begins and
  // brings another, or else everyone goes home.
  claim if succeeds {
    after_move = Party { ..old @party, known: @in_private() }
    if would_speak(after_move, move.asked()) {
      @announcement is not none and identical(@party.course, old @party.course)
    } else {
      @has_moved_on_from(old @courses_to_come)
    }
  }

  // A move uses up its card, if it has one, and the guests stay the same.
  claim identical(@party.guests, old @party.guests)
  claim if succeeds { @has_spent(old @hand, move.card()) }

  // The endings are judged by the record, so a move adds itself to that and rewrites none of it.
  claim if succeeds { @has_recorded(old self, move) }

  // Nobody but Pip and Vivian speaks without being asked.
  claim if succeeds and @announcement is some(made) {
    made.speaker is :pip | :vivian or move == :toast(made.speaker)
  }

  // Nobody learns anything unless they had a part in the move, were in the room where it was made,
  // or heard the announcement that it led to.
  claim every p: Person {
    could_notice(old @party, move, p)
      or @heard_announcement(p)
      or @party.known.agrees_with(old @party.known, p)
  }

  @play_within_course(move)
  if not @is_over { @serve_next_course() }
}

// The evening as a move leaves it, before anyone walks on to the next course.
pub fn Evening.just_after(self, move: Move) -> Evening {
  claim succeeds == @allows(move)
  claim if succeeds {
    result.party.is_seated_like(@party)
      and result.course_index == @course_index
      and identical(result.courses_to_come, @courses_to_come)
      and result.has_recorded(self, move)
      and result.has_spent(@hand, move.card())
  }

  claim if succeeds {
    every a: Person, b: Person, c: Person {
      result.in_private().knows_that(a, b, c)
        == (@party.known.knows_that(a, b, c) or teaches(@party, move, a, b, c))
    }
  }

  var paused = copy self
  paused.play_within_course(move)
  paused
}

// The move, and the chance to speak that follows it. After the last course, everyone goes home.
fn Evening.play_within_course(edit self, move: Move) {
  if @refusal(move.card(), move.people()) is some(refusal) { fail refusal }
  @make(move)
  @let_someone_speak(move.asked())
  if @courses_to_come.is_empty() { @is_over = true }
}

fn Evening.make(edit self, move: Move) {
  proved require @allows(move)
  claim not @is_over and @party.is_seated_like(old @party) and @has_recorded(old self, move)
  claim identical(@courses_to_come, old @courses_to_come) and @has_spent(old @hand, move.card())
  claim every a: Person, b: Person, c: Person {
    @in_private().knows_that(a, b, c)
      == (old @party.known.knows_that(a, b, c) or teaches(old @party, move, a, b, c))
  }

  claim every p: Person {
    could_notice(old @party, move, p) or @party.known.agrees_with(old @party.known, p)
  }

  if @hand.find(move.card()) is some(at) { _ = @hand.remove(at) }
  @beats.push(act_out(edit @party, move))
  @history = proof_only(@history + [@party.known])
}

fn act_out(edit party: Party, move: Move) -> Beat {
  proved require is_possible(party, move)
  claim party.is_seated_like(old party) and result.move == move
  claim every p: Person {
    result.newcomers.has(p)
      == (party.guests.has(p) and not old party.known.knows(p) and party.known.knows(p))
  }

  claim every a: Person, b: Person, c: Person {
    party.known.knows_that(a, b, c)
      == (old party.known.knows_that(a, b, c) or teaches(old party, move, a, b, c))
  }

  claim every p: Person {
    could_notice(old party, move, p) or party.known.agrees_with(old party.known, p)
  }

  in_the_dark = party.in_the_dark()
  exchange = match move {
    :whisper(speaker, listener) => party.whisper(speaker, listener)
    :glance(sender, receiver) => party.glance(sender, receiver)
    :remark(speaker) => party.remark(speaker)
    :toast(_) | :wait => Exchange {}
  }

  Beat { move, exchange, newcomers: in_the_dark.filter(guest => party.known.knows(guest)) }
}

fn Evening.serve_next_course(edit self) {
  require not @is_over
  proved require @course_index < @beats.size and not @courses_to_come.is_empty()
  claim @has_same_past(old self) and @has_moved_on_from(old @courses_to_come)
  claim every p: Person {
    @heard_announcement(p) or @party.known.agrees_with(old @party.known, p)
  }

  @party.course = @courses_to_come.remove(0)
  @course_index += 1

  // Someone who was bursting with it in an empty room may have company now.
  @let_someone_speak(none)
}

fn Evening.let_someone_speak(edit self, asked: Person?) {
  require not @is_over
  claim @is_over or identical(self, old self)
  claim @has_same_past(old self) and @party.is_seated_like(old @party)
  claim identical(@courses_to_come, old @courses_to_come)

  // The news comes out just when a guest is ready, and has been asked or doesn't wait to be.
  claim @is_over == would_speak(old @party, asked)
  claim @is_over == (@announcement is not none)
  claim if @announcement is some(made) {
    (made.speaker.is_impulsive or made.speaker == asked) and (old @party).is_ready(made.speaker)
  }

  claim every p: Person {
    @heard_announcement(p) or @party.known.agrees_with(old @party.known, p)
  }

  speaker = @party.guests.first_where(
    guest => (guest.is_impulsive or guest == asked) and @party.is_ready(guest)
  ) else return
  prove every a: Person, b: Person, c: Person {
    @party.known.knows_that(a, b, c) == @in_private().knows_that(a, b, c)
  }

  @is_over = true
  @announcement = speak_up(edit @party, speaker)
  prove every a: Person, b: Person, c: Person {
    @party.known.knows_that(a, b, c)
      == (@history[@beats.size].knows_that(a, b, c)
        or (@party.is_with(a, speaker)
          and @party.is_with(b, speaker)
          and @party.is_with(c, speaker)))
  }

  prove every p: Person { @heard_announcement(p) == @party.is_with(p, speaker) }
}

fn speak_up(edit party: Party, speaker: Person) -> Announcement {
  spec before = old party
  claim party.is_seated_like(before) and result.speaker == speaker
  claim every a: Person, b: Person, c: Person {
    party.known.knows_that(a, b, c)
      == (before.known.knows_that(a, b, c)
        or (party.is_with(a, speaker) and party.is_with(b, speaker) and party.is_with(c, speaker)))
  }

  claim every p: Person {
    result.absent.has(p) == (party.guests.has(p) and not party.is_with(p, speaker))
      and result.unprepared.has(p) == (party.is_with(p, speaker) and not before.known.knows(p))
  }

  announcement = Announcement {
    speaker,
    absent: party.guests.filter(guest => not party.is_with(guest, speaker)),
    unprepared: party.in_the_dark().filter(guest => party.is_with(guest, speaker)),
  }

  party.announce(party.course.room_of(speaker))
  announcement
}

// The proud relatives who heard last. A tie for last place counts.
pub fn Evening.slighted(self) -> List<Person> {
  claim every p: Person { result.has(p) == (p is :gran | :vivian and @heard_last(p)) }

  proof no_move_was_last(self)
  prove every p: Person {
    @party.known.knows(p) == (@in_private().knows(p) or @heard_announcement(p))
  }

  prove @party.in_the_dark().is_empty() == @all_know(@party.known)
  if not @party.in_the_dark().is_empty() { return [] }
  var last_to_hear = @latest_newcomers()
  prove if @announcement is some(made) and not made.unprepared.is_empty() {
    made.unprepared.has(made.unprepared[0]) and not @all_know(@in_private())
  }

  if @announcement is some(made) and not made.unprepared.is_empty() {
    last_to_hear = made.unprepared
  }

  prove every p: Person { last_to_hear.has(p) == @heard_last(p) } by {
    cases @all_know(@in_private())
  }

  last_to_hear.filter(guest => guest.is_proud)
}

// The newcomers of the last move that had any.
fn Evening.latest_newcomers(self) -> List<Person> {
  claim every p: Person {
    if @all_know(@in_private()) { result.has(p) == @heard_last(p) }
  }

  var latest = List<Person>()
  spec var quiet_since = 0
  for turn, beat in @beats {
    invariant 0 <= quiet_since <= turn and (quiet_since == 0) == latest.is_empty()
    invariant quiet_since == 0 or identical(latest, @beats[quiet_since - 1].newcomers)
    invariant every guest in @party.guests {
      @history[turn].knows(guest) == @history[quiet_since].knows(guest)
    }

    if not beat.newcomers.is_empty() {
      latest = beat.newcomers
      spec quiet_since = turn + 1
    }
  }

  prove every p: Person {
    if @all_know(@in_private()) { latest.has(p) == @heard_last(p) }
  } by {
    if quiet_since > 0 { one_move_is_last(self, quiet_since - 1, latest[0], p) }
  }

  latest
}

// A guest heard last if they were in the dark until a move, or the announcement, left nobody so.
spec fn Evening.heard_last(self, person: Person) -> Bool {
  by_a_move = any turn in 0..@beats.size {
    not @history[turn].knows(person) and @all_know(@history[turn + 1])
  }

  by_the_announcement = not @in_private().knows(person) and @all_know(@party.known)
  @party.guests.has(person) and (by_a_move or by_the_announcement)
}

spec fn Evening.all_know(self, known: Knowledge) -> Bool {
  every guest in @party.guests { known.knows(guest) }
}

pub fn Evening.ending(self) -> Ending? {
  claim (result is not none) == @is_over
  claim if result is some(ending) { @deserves(ending) }

  // The best ending is never given while any guest has a doubt about any other.
  claim if result == :together {
    every a in @party.guests {
      every b in @party.guests { @party.known.knows_that(a, b, a) }
    }
  }

  if @announcement is some(made) {
    slighted = @slighted()
    prove made.absent.is_empty() or made.absent.has(made.absent[0])
    prove made.unprepared.is_empty() or made.unprepared.has(made.unprepared[0])
    prove made.absent.is_empty() == (every guest in @party.guests { @heard_announcement(guest) })
    prove if made.absent.is_empty() { made.unprepared.is_empty() == @all_know(@in_private()) }
    prove slighted.is_empty() == not (@heard_last(:gran) or @heard_last(:vivian))
    return judge(made, slighted)
  }

  if @is_over { :unspoken } else { none }
}

// How each ending comes about. No evening deserves two.
spec fn Evening.deserves(self, ending: Ending) -> Bool {
  made = @announcement else return ending == :unspoken
  is_toast = made.speaker is not :pip | :vivian
  is_toast_to_all = is_toast and (every guest in @party.guests { @heard_announcement(guest) })
  is_resented = @heard_last(:gran) or @heard_last(:vivian)
  match ending {
    :together => is_toast_to_all and not is_resented and @all_know(@in_private())
    :bombshell => is_toast_to_all and not is_resented and not @all_know(@in_private())
    :cold_shoulder => is_toast_to_all and is_resented
    :left_out => is_toast and not is_toast_to_all
    :blurted => made.speaker == :pip
    :scene => made.speaker == :vivian
    :unspoken => false
  }
}

// An announcement ends the evening, so everyone is still where they were when it was made.
pub fn Evening.heard_announcement(self, person: Person) -> Bool {
  @announcement is some(made) and @party.is_with(person, made.speaker)
}

// The elephant weighs a ton for each guest who knows and is keeping quiet.
pub fn Evening.elephant_tons(self) -> Int {
  claim if @announcement is none {
    result == @party.guests.count(guest => @party.known.knows(guest))
  }

  claim if @announcement is some(made) {
    result == @party.guests.count(guest => made.absent.has(guest) and @in_private().knows(guest))
  }

  @party.guests.count(guest => @party.known.knows(guest) and not @heard_announcement(guest))
}

pub spec fn could_notice(party: Party, move: Move, p: Person) -> Bool {
  match move {
    :whisper(a, b) => p == a or p == b or (party.is_with(p, a) and party.known.knows(p))
    :glance(a, b) => p == a or p == b
    :remark(a) => p == a or party.is_with(p, a)
    :toast(_) | :wait => false
  }
}

// Whether a move teaches a that b knows that c knows.
spec fn teaches(party: Party, move: Move, a: Person, b: Person, c: Person) -> Bool {
  match move {
    :whisper(speaker, listener) => party.whisper_teaches(speaker, listener, a, b, c)
    :glance(sender, receiver) => party.glance_teaches(sender, receiver, a, b, c)
    :remark(speaker) => party.remark_teaches(speaker, a, b, c)
    :toast(_) | :wait => false
  }
}

// What's known now, or if there has been an announcement, what was known just before it.
spec fn Evening.in_private(self) -> Knowledge { @history[@beats.size] }

spec fn Evening.all_heard(self, a: Person, b: Person, c: Person) -> Bool {
  @heard_announcement(a) and @heard_announcement(b) and @heard_announcement(c)
}

spec fn would_speak(party: Party, asked: Person?) -> Bool {
  any guest in party.guests {
    (guest is :pip | :vivian or guest == asked) and party.is_ready(guest)
  }
}

// The first of these courses has begun, and the news is out just if Pip or Vivian was ready in it.
// If there were none left, the evening is over with nothing said.
spec fn Evening.has_moved_on_from(self, courses: [Course]) -> Bool {
  next = courses.first() else return @is_over and @announcement is none
  is_blurted = would_speak(Party { ..@party, known: @in_private() }, none)
  identical(@party.course, next)
    and identical(@courses_to_come[..], courses[1..])
    and @is_over == is_blurted
    and (if is_blurted {
      @announcement is some(made) and made.speaker is :pip | :vivian
    })
}

spec fn Evening.has_spent(self, hand: [Card], spent: Card) -> Bool {
  every card: Card {
    held = hand.count(it => it == card)
    @hand.count(it => it == card) == if card == spent and held > 0 { held - 1 } else { held }
  }
}

spec fn Evening.has_recorded(self, before: Evening, move: Move) -> Bool {
  identical(@history, before.history + [@in_private()])
    and @beats.last() is some(beat)
    and beat.move == move
    and identical(@beats, before.beats + [beat])
}

spec fn Evening.has_same_past(self, other: Evening) -> Bool {
  identical(@party.guests, other.party.guests)
    and identical(@hand, other.hand)
    and identical(@beats, other.beats)
    and identical(@history, other.history)
}

// If the moves left a guest in the dark, only the announcement can have told the last one.
proof fn no_move_was_last(evening: Evening) {
  claim every p: Person {
    if not evening.all_know(evening.in_private()) {
      evening.heard_last(p)
        == (evening.party.guests.has(p)
          and not evening.in_private().knows(p)
          and evening.all_know(evening.party.known))
    }
  }
}

// If one move told some guest and left none in the dark, then no other move did.
proof fn one_move_is_last(evening: Evening, turn: Int, newcomer: Person, p: Person) {
  require 0 <= turn < evening.beats.size and evening.party.guests.has(newcomer)
  require not evening.history[turn].knows(newcomer) and evening.all_know(evening.history[turn + 1])
  claim evening.heard_last(p)
    == (evening.party.guests.has(p) and not evening.history[turn].knows(p))
}
