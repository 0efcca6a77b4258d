import random
import ./samples { made_up_gathering, random_game }

// These only add color.
const flourishes: List<Text> = [
  "The elephant is given the spare room, and has begun to get mail.",
  "She gives the performance of her career, with props.",
  "The grown-ups, who were all just about to say something, study the floor.",
  "It will come up every Christmas.",
  "All is forgiven in the end, though the gravy boat is past mending.",
  "The elephant thanks them for the tea, and sees itself out.",
]

// Whether a sentence is true of a game. One that isn't listed here counts as false, so whoever
// rewords an ending has to say what the new words mean.
fn is_borne_out(sentence: Str, game: Evening) -> Bool {
  if flourishes.has(sentence) { return true }
  made = game.announcement
    else return sentence == "Everyone says what a lovely time they’ve had, and goes home."

  guests = game.party.guests
  missed_it = guests.filter(guest => not game.heard_announcement(guest))
  knew = guests.filter(guest => game.party.known.knows(guest) and not made.unprepared.has(guest))
  others_who_knew = knew.count(guest => guest != made.speaker)
  was_confided_in = game.beats.any(
    beat => beat.exchange.circle.size == 2 and beat.exchange.circle.has(made.speaker)
  )
  speaker = made.speaker.title

  meanings: List<(Text, Bool)> = [
    (
      "{speaker} has worked out that others knew, and that nobody has taken her into their confidence.",
      others_who_knew >= 2 and not was_confided_in,
    ),
    ("So many people know that {speaker} decides it can’t be a secret.", others_who_knew >= 3),
    ("{speaker} speaks beautifully, to part of the family.", not missed_it.is_empty()),
    (
      "{they(missed_it, "come")} in afterward to find everyone hugging, and nobody cares to go through it again.",
      not missed_it.is_empty(),
    ),
    ("{speaker} says it, and then the family compares notes.", missed_it.is_empty()),
    ("{they(game.slighted(), "turn")} out to have heard last.", not game.slighted().is_empty()),
    (
      "{speaker} says it to the whole family, but nobody had warned {names(guests.filter(guest => not knew.has(guest)))}.",
      missed_it.is_empty() and knew != guests,
    ),
    ("{speaker} says it, and nobody drops a thing.", knew == guests),
    (
      "“We know, dear,” they all say, and they talk until two.",
      missed_it.is_empty() and knew == guests,
    ),
  ]

  meanings.any(((words, is_so)) => words == sentence and is_so)
}

test "every sentence of an ending is true of the game that led to it" {
  set_time_limit(120s)
  var dice = random.new(1), reached = Set<Ending?>()
  for _ in 0..2000 {
    game = random_game(made_up_gathering(edit dice), edit dice)
    _ = reached.add(game.ending())
    sentences = epilogue(game).replace("\n", " ").replace(". ", ".\n").lines()
    expect sentences.filter(sentence => not is_borne_out(sentence, game)) == []
  }

  expect reached.size == Ending.all.size
}
