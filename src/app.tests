fn App.make(edit self, move: Move) {
  while @worker != move.worker { @choose_worker(1) }
  while @card != move.card { @choose_card(-1) }
  @play()
}

test "every level can be won by selecting its solution's moves" {
  var app = App.new(5, 1)
  for number in 1..=10 {
    expect app.level.number == number and app.game.status() == :playing
    for move in copy app.level.solution { app.make(move) }
    expect app.game.status() == :won
    app.next_level()
  }
}

test "restarting gives the same puzzle, unplayed, as a new attempt" {
  var app = App.new(5, 6)
  app.play()
  app.restart()
  expect app.game == App.new(5, 6).game and app.attempt == 2
}

type Action = up | down | left | right | play | restart

test "the selected move is always allowed, and does what its preview showed" (
  actions: List<Action>,
) {
  var app = App.new(1, 7)
  for action in actions {
    expected = app.preview()
    expect (expected is not none) == (app.game.status() == :playing)
    match action {
      :up => app.choose_worker(-1)
      :down => app.choose_worker(1)
      :left => app.choose_card(-1)
      :right => app.choose_card(1)
      :restart => app.restart()
      :play => {
        before = app.game.family
        app.play()
        expect app.game.family == (expected else before)
      }
    }
  }
}
