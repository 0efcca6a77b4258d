import random
import ./calendar
import ./gatherings
import ./samples { damaged_saves, made_up_gathering, random_move }

fn after_a_reload(shelf: Shelf) -> Shelf {
  Shelf.from_save(json.encode(shelf)) else panic("a sound save couldn't be read")
}

// What the save has under a title, whether or not it can be played.
fn moves_written(shelf: Shelf, title: Str) -> List<Move> {
  shelf.games.first_where(kept => kept.gathering == title)?.moves else []
}

fn expect_same(found: [Evening], wanted: [Evening]) {
  expect found.size == wanted.size
  for at, position in found {
    other = wanted[at]
    expect position.party == other.party and position.hand == other.hand
    expect position.beats == other.beats and position.courses_to_come == other.courses_to_come
    expect not position.is_over
  }
}

test "every position of a game comes back, until the game is finished" (seed: u64) {
  var dice = random.new(seed), shelf = Shelf {}
  gathering = made_up_gathering(edit dice)
  var game = Evening(gathering), reached = List<Evening>()
  while not game.is_over {
    reached.push(game)
    shelf.keep(gathering.title, game)
    expect_same(after_a_reload(shelf).positions(gathering), reached)
    game.play(random_move(game, edit dice))
  }

  shelf.keep(gathering.title, game)
  expect shelf == Shelf {}
}

test "a game with a move that isn't allowed, or one that ends the evening, begins again" {
  tea = gatherings.the_seven[0]
  moves: List<Move> = each(
    [:whisper(:june, :gran)],
    [:whisper(:walter, :gran), :remark(:walter)],
    [:whisper(:walter, :gran), :toast(:walter)],
    [:wait, :wait, :wait, :wait, :wait],
  )
  shelf = Shelf { games: [KeptGame { gathering: tea.title, moves }] }
  expect_same(shelf.positions(tea), [Evening(tea)])
}

test "damage to any one letter of a kept game costs no other game, and never changes its moves" {
  first = KeptGame { gathering: "Sunday Tea", moves: [:whisper(:walter, :gran), :wait] }
  damaged = KeptGame { gathering: "Thin Walls", moves: [:remark(:walter), :wait] }
  last = KeptGame { gathering: "The Centenary", moves: [:wait, :glance(:walter, :june)] }
  saves = damaged_saves("games", [json.encode(first), json.encode(damaged), json.encode(last)])
    .filter(save => save.is_one_letter and save.intact == [0, 2])
  expect not saves.is_empty()
  for save in saves {
    shelf = Shelf.from_save(save.text) else Shelf {}
    expect moves_written(shelf, first.gathering) == first.moves
    expect moves_written(shelf, last.gathering) == last.moves
    expect [damaged.moves, []].has(moves_written(shelf, damaged.gathering))
  }
}

// A digit that's lost or changed makes either of the first two titles into the last, whose
// gathering doesn't allow their moves.
test "wherever the save is damaged, each game that the damage didn't touch comes back" {
  set_time_limit(120s)
  games = [
    KeptGame { gathering: "Banquet 2", moves: [:whisper(:felix, :gran), :remark(:gran)] },
    KeptGame { gathering: "Banquet 12", moves: [:wait, :remark(:june)] },
    KeptGame { gathering: "Banquet 1", moves: [:wait, :wait] },
  ]
  dealt = games.map(kept => calendar.find(kept.gathering) else panic("there's no such title"))
  for save in damaged_saves("games", games.map(kept => json.encode(kept))) {
    shelf = Shelf.from_save(save.text) else Shelf {}
    for at in save.intact {
      resumed = shelf.positions(dealt[at]).last()?.beats else []
      expect resumed.map(it => it.move) == games[at].moves
    }
  }
}
