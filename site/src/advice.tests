import ./gatherings

test "following one hint after another wins every gathering" {
  set_time_limit(120s)
  var game = Evening(gatherings.all[each(0..gatherings.all.size)])
  while not game.is_over {
    steps = plan(game) else panic("there's no way to win")
    game.play(steps[0])
  }

  expect game.ending() == :together
}

test "there's no plan once Gran is bound to hear last" {
  var game = Evening(gatherings.all[0])
  game.play(:whisper(:walter, :june))
  expect plan(game) is none
}

// Tries every move with no shortcuts, and checks the search against that at each position.
fn can_win(game: Evening) -> Bool {
  var is_winnable = game.ending() == :together
  for move in legal_moves(game) {
    var next = copy game
    next.play(move)
    if can_win(next) { is_winnable = true }
  }

  expect (plan(game) is not none) == is_winnable
  is_winnable
}

test "in the first two gatherings, the search gives up just where there's no way to win" {
  set_time_limit(120s)
  expect can_win(Evening(gatherings.all[each(0, 1)]))
}
