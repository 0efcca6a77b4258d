import random
import ./samples { made_up_gathering, random_move, sunday_tea }

test "a different move replaces its own course's, and the later courses keep theirs" {
  var recall = Recall()
  expect recall.next_move(sunday_tea([])) is none
  recall.note(sunday_tea([:whisper(:walter, :gran), :wait, :toast(:walter)]))
  recall.note(sunday_tea([:whisper(:walter, :june)]))
  expect recall.next_move(sunday_tea([])) == :whisper(:walter, :june)
  expect recall.next_move(sunday_tea([:wait])) == :wait
  expect recall.next_move(sunday_tea([:wait, :wait])) == :toast(:walter)
  expect recall.next_move(sunday_tea([:wait, :wait, :wait])) is none
}

test "an evening that ends early has no next move, though a later course remembers one" {
  var recall = Recall()
  recall.note(sunday_tea([:wait, :wait, :wait]))
  ended = sunday_tea([:whisper(:walter, :gran), :toast(:walter)])
  recall.note(ended)
  expect recall.next_move(ended) is none
  expect recall.next_move(sunday_tea([:wait, :wait])) == :wait
}

test "redoing from any position leads back to the game, whatever was played before" (seed: u64) {
  var dice = random.new(seed), recall = Recall()
  gathering = made_up_gathering(edit dice)
  for _ in 0..3 {
    var game = Evening(gathering), earlier = List<Evening>()
    while not game.is_over {
      earlier.push(game)
      game.play(random_move(game, edit dice))
      recall.note(game)
    }

    var redone = copy earlier[dice.below(earlier.size)]
    while recall.next_move(redone) is some(move) {
      redone.play(move)
      recall.note(redone)
    }

    expect redone.beats == game.beats and redone.party == game.party and redone.hand == game.hand
    expect redone.ending() == game.ending()
  }
}
