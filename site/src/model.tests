// Plays generated games beside a plain model, which keeps each thought as a chain of names.
// [a, b, c] says that a knows that b knows that c knows.
// The model works everything out for itself, and calls none of the rules that it checks.
import random
import ./endings { Announcement, Ending }
import ./evening { Evening }
import ./family { Course, Person }
import ./gatherings { Gathering }
import ./moves { Card, Move, Refusal }
import ./samples { every_move, first_invitations, made_up_gathering }

type Chains = Set<List<Person>>

fn chain(people: [Person]) -> List<Person> {
  var names = List<Person>()
  for person in people {
    if names.last() != person { names.push(person) }
  }

  names
}

// Each thinker finds out that the group is talking about it.
fn see(edit chains: Chains, thinkers: [Person], group: [Person]) {
  for a in thinkers {
    _ = chains.add([a])
    for b in group {
      for c in group { _ = chains.add(chain([a, b, c])) }
    }
  }
}

fn room_with(person: Person, guests: [Person], course: Course) -> List<Person> {
  guests.filter(
    guest => course.kitchen.has(guest) == course.kitchen.has(person)
      and course.porch.has(guest) == course.porch.has(person)
  )
}

fn model_move(edit chains: Chains, move: Move, guests: [Person], course: Course) {
  match move {
    :whisper(a, b) => {
      onlookers = room_with(a, guests, course).filter(guest => chains.has([guest]))
      names = guests.filter(guest => a == :felix and chains.has([a, guest]))
      see(edit chains, onlookers + [b], [a, b])
      for name in names {
        for people in [[b, b, name], [a, b, name], [b, a, name]] { _ = chains.add(chain(people)) }
      }
    }
    :glance(a, b) if chains.has([a, b]) => see(edit chains, [a, b], [a, b])
    :glance(a, b) if chains.has([b]) => see(edit chains, [b], [a])
    :remark(a) => see(edit chains, room_with(a, guests, course), [a])
    else => {}
  }
}

type Model {
  gathering: Gathering,
  chains: Chains,
  // When each person first heard. Arrival is 0, move n is 2n, and an announcement after it 2n + 1.
  heard_at: Map<Person, Int>,
  moves: List<Move> = [],
  course_index: Int = 0,
  announcement: Announcement? = none,
  ending: Ending? = none,
}

fn Model.new(gathering: Gathering) -> Model {
  Model {
    gathering,
    chains: Set.of(gathering.insiders.map(insider => chain([insider]))),
    heard_at: Map.of(gathering.insiders, insider => (insider, 0)),
  }
}

fn Model.course(self) -> read Course { @gathering.courses[@course_index] }

fn Model.company(self, person: Person) -> List<Person> {
  room_with(person, @gathering.guests, @course()).filter(other => other != person)
}

fn Model.is_ready(self, person: Person) -> Bool {
  company = @company(person)
  if company.is_empty() { return false }
  insiders = Person.all.filter(other => @chains.has([person, other]))
  allies = Person.all.filter(other => @chains.has([person, other, person]))
  match person {
    :walter => company.count(other => allies.has(other)) > (if company.size > 3 { 1 } else { 0 })
    :june => company.all(other => insiders.has(other))
    :gran => company.all(other => @chains.has(chain([:gran, other, :walter])))
    :felix => company.has(:gran) and allies.has(:gran)
    :vivian => insiders.size > 1 and allies.is_empty()
    :pip => insiders.size > 2
  }
}

fn Model.refusal(self, move: Move) -> Refusal? {
  if @ending is not none { return :too_late }
  match move {
    :whisper(_, _) if @has_run_out(:whisper, @moves.count(it => it is :whisper(_, _))) => :none_left
    :glance(_, _) if @has_run_out(:glance, @moves.count(it => it is :glance(_, _))) => :none_left
    :remark(_) if @has_run_out(:remark, @moves.count(it => it is :remark(_))) => :none_left
    :whisper(actor, other) => @objection(actor, other, @company(actor))
    :glance(actor, other) => @objection(actor, other, @in_sight_of(actor))
    :remark(actor) | :toast(actor) => @objection(actor, none, @company(actor))
    :wait => none
  }
}

fn Model.has_run_out(self, card: Card, played: Int) -> Bool {
  played == @gathering.hand.count(dealt => dealt == card)
}

fn Model.in_sight_of(self, person: Person) -> List<Person> {
  Course { kitchen, porch, .. } = @course()
  @gathering.guests.filter(
    other => other != person
      and not (kitchen.has(person) and porch.has(other))
      and not (porch.has(person) and kitchen.has(other))
  )
}

fn Model.objection(self, actor: Person, target: Person?, in_reach: [Person]) -> Refusal? {
  if not @gathering.guests.has(actor) { return :not_invited(actor) }
  if not @chains.has([actor]) { return :in_the_dark(actor) }
  if in_reach.is_empty() { return :alone(actor) }
  other = try target
  if not @gathering.guests.has(other) { return :not_invited(other) }
  if in_reach.has(other) { none } else { :out_of_reach(other) }
}

fn Model.play_within_course(edit self, move: Move) {
  course = copy @course()
  model_move(edit @chains, move, @gathering.guests, course)
  @moves.push(move)
  @note_who_has_heard(2 * @moves.size)
  if move is :toast(asked) and @is_ready(asked) { return @announce(asked) }
  if @blurter() is some(blurter) { return @announce(blurter) }
  if @moves.size == @gathering.courses.size { @ending = :unspoken }
}

fn Model.play(edit self, move: Move) {
  @play_within_course(move)
  if @ending is not none { return }
  @course_index += 1
  if @blurter() is some(blurter) { @announce(blurter) }
}

fn Model.blurter(self) -> Person? {
  @gathering.guests.first_where(guest => guest is :pip | :vivian and @is_ready(guest))
}

fn Model.announce(edit self, speaker: Person) {
  audience = room_with(speaker, @gathering.guests, @course())
  absent = @gathering.guests.filter(guest => not audience.has(guest))
  unprepared = audience.filter(guest => not @heard_at.has(guest))
  see(edit @chains, audience, audience)
  @note_who_has_heard(2 * @moves.size + 1)
  @announcement = Announcement { speaker, absent, unprepared }
  @ending = match speaker {
    :vivian => :scene
    :pip => :blurted
    _ if absent.size > 0 => :left_out
    _ if @slighted().size > 0 => :cold_shoulder
    _ if unprepared.size > 0 => :bombshell
    else => :together
  }
}

fn Model.note_who_has_heard(edit self, now: Int) {
  for person in Person.all {
    if @chains.has([person]) and not @heard_at.has(person) { @heard_at[person] = now }
  }
}

fn Model.slighted(self) -> List<Person> {
  latest = @heard_at.values().max()
  if @heard_at.size < @gathering.guests.size or latest == 0 { return [] }
  @gathering.guests.filter(guest => guest is :gran | :vivian and @heard_at.get(guest) == latest)
}

fn Model.elephant_tons(self) -> Int {
  quiet = @announcement?.absent else @gathering.guests
  quiet.count(guest => @heard_at.has(guest))
}

fn expect_same(game: Evening, model: Model) {
  for a in Person.all {
    for b in Person.all {
      for c in Person.all {
        expect game.party.known.knows_that(a, b, c) == model.chains.has(chain([a, b, c]))
      }
    }
  }

  for guest in model.gathering.guests { expect game.party.is_ready(guest) == model.is_ready(guest) }
  for move in every_move {
    expect game.refusal(move.card(), move.people()) == model.refusal(move)
  }

  expect game.party.course == model.course() and game.course_index == model.course_index
  expect game.beats.map(beat => beat.move) == model.moves
  expect game.announcement == model.announcement
  expect game.slighted() == model.slighted()
  expect game.elephant_tons() == model.elephant_tons()
  expect game.ending() == model.ending
}

// Plays at random to the end, comparing the two at each position, and returns the model.
fn play_beside_model(gathering: Gathering, edit dice: random.Rng) -> Model {
  var game = Evening(gathering), model = Model(gathering)
  expect_same(game, model)
  while model.ending is none {
    options = every_move.filter(move => model.refusal(move) is none)
    move = options[dice.below(options.size)]
    paused = game.just_after(move)
    var paused_model = copy model
    paused_model.play_within_course(move)
    expect_same(paused, paused_model)

    game.play(move)
    model.play(move)
    expect_same(game, model)
  }

  model
}

test "each of the seven gatherings goes as the model says" (seed: u64) {
  var dice = random.new(seed)
  for gathering in gatherings.the_seven { _ = play_beside_model(gathering, edit dice) }
}

test "invitations go as the model says" {
  var dice = random.new(1)
  for gathering in first_invitations(50) { _ = play_beside_model(gathering, edit dice) }
}

test "a made-up gathering goes as the model says" (seed: u64) {
  var dice = random.new(seed)
  _ = play_beside_model(made_up_gathering(edit dice), edit dice)
}

// The rare turns of events have to come up, or agreeing with the model would say nothing of them.
test "made-up gatherings reach every ending and speaker, and outbursts as a course begins" {
  set_time_limit(120s)
  var dice = random.new(1)
  var endings = Set<Ending?>(), speakers = Set<Person>(), as_a_course_began = Set<Person>()
  for _ in 0..2000 {
    model = play_beside_model(made_up_gathering(edit dice), edit dice)
    _ = endings.add(model.ending)
    made = model.announcement else continue
    _ = speakers.add(made.speaker)
    if model.course_index == model.moves.size { _ = as_a_course_began.add(made.speaker) }
  }

  expect Ending.all.all(ending => endings.has(ending))
  expect Person.all.all(person => speakers.has(person))
  expect as_a_course_began == Set.of([Person.pip, :vivian])
}
