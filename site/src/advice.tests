import random
import ./endings { Ending }
import ./family { Course, Person }
import ./gatherings { Gathering }
import ./samples { every_move, first_invitations, made_up_gathering, random_move, sunday_tea }

test "following one hint after another wins every gathering" {
  set_time_limit(120s)
  var game = Evening(gatherings.the_seven[each(0..gatherings.the_seven.size)])
  while not game.is_over {
    steps = plan(game) else panic("there's no way to win")
    game.play(steps[0])
  }

  expect game.ending() == :together
}

test "there's no plan once Gran is bound to hear last" {
  expect plan(sunday_tea([:whisper(:walter, :june)])) is none
}

// The search takes it that the order in which people heard makes no difference, but this doesn't.
data Situation { newcomers: List<List<Person>>, hand: List<Card>, known: Knowledge }

// Tries every move with no shortcuts, and checks the search against that at each position.
fn can_win(game: Evening, edit solved: Map<Situation, Bool>) -> Bool {
  situation = Situation {
    newcomers: game.beats.map(beat => beat.newcomers),
    hand: game.hand,
    known: game.party.known,
  }

  if not game.is_over and solved.get(situation) is some(answer) { return answer }
  var is_winnable = game.ending() == :together
  allowed = every_move.filter(move => game.refusal(move.card(), move.people()) is none)
  expect Set.of(legal_moves(game)) == Set.of(allowed)
  for move in allowed {
    var next = copy game
    next.play(move)
    if can_win(next, edit solved) { is_winnable = true }
  }

  advised = plan(game)
  expect (advised is not none) == is_winnable
  if advised is some(steps) { expect ending_after(game, steps) == :together }
  if not game.is_over { solved[situation] = is_winnable }
  is_winnable
}

fn ending_after(take game: Evening, steps: [Move]) -> Ending? {
  for step in steps { game.play(step) }
  game.ending()
}

test "at every position of every gathering, the search finds a real way to win if there is one" {
  set_time_limit(120s)
  var solved = Map<Situation, Bool>()
  expect can_win(Evening(gatherings.the_seven[each(0..gatherings.the_seven.size)]), edit solved)
}

test "the search's shortcuts are right in made-up gatherings too" (seed: u64) {
  set_time_limit(120s)
  var dice = random.new(seed), solved = Map<Situation, Bool>()
  _ = can_win(Evening(made_up_gathering(edit dice, most_courses: 3)), edit solved)
}

// Few made-up gatherings can be won, and only those can show that the search gave up too soon. So
// these have one of each card, and end with everyone in the parlor.
test "the search doesn't give up on made-up gatherings that can be won" {
  set_time_limit(120s)
  var dice = random.new(1), winnable = 0
  for _ in 0..100 {
    drawn = made_up_gathering(edit dice, most_courses: 3)
    gathering = Gathering {
      ..drawn,
      hand: [:whisper, :glance, :remark],
      courses: drawn.courses + [Course { title: "" }],
    }

    var solved = Map<Situation, Bool>()
    if can_win(Evening(gathering), edit solved) { winnable += 1 }
  }

  expect winnable >= 25
}

// Plays at random, and checks each hint against the search that has no shortcuts.
fn check_hints_in_a_game(
  gathering: Gathering,
  edit dice: random.Rng,
  edit solved: Map<Situation, Bool>,
) {
  var game = Evening(gathering), moves_since_winnable = 0
  while not game.is_over {
    moves_since_winnable = if can_win(game, edit solved) { 0 } else { moves_since_winnable + 1 }
    match hint(gathering, game.beats.map(beat => beat.move)) {
      :play(move) => expect moves_since_winnable == 0 and plan(game)?.first() == move
      :undo(count) => expect count == moves_since_winnable and count > 0
    }

    advised = if dice.below(2) == 0 { plan(game)?.first() } else { none }
    game.play(advised else random_move(game, edit dice))
  }
}

test "a hint gives a move if there's a way to win, and otherwise the fewest moves to undo" {
  set_time_limit(120s)
  gathering = (gatherings.the_seven + first_invitations(3))[each(0..16)]
  var dice = random.new(1), solved = Map<Situation, Bool>()
  for _ in 0..30 { check_hints_in_a_game(gathering, edit dice, edit solved) }
}
