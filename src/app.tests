import /test/keys { Way, make_move }

test "every level can be won by selecting its solution's moves" {
  var app = App.new(5, 1)
  way = each(Way.all)
  for number in 1..=10 {
    expect app.level.number == number and app.game.status() == :playing
    _ = keys.solve(edit app, way)
    expect app.game.status() == :won
    app.next_level()
  }
}

test "restarting gives the same puzzle, unplayed, as a new attempt" {
  var app = App.new(5, 6)
  app.play()
  app.restart()
  expect app.game == App.new(5, 6).game and app.attempt == 2
}

test "each undo goes back a move and selects it, as a new attempt, until there's none left" {
  var app = App.new(5, each(1..=9)), games = List<Game>()
  moves = copy app.level.solution
  for move in moves {
    games.push(app.game)
    _ = make_move(edit app, move, :leftward)
  }

  for turn, move in reverse moves {
    attempt = app.attempt
    app.undo()
    expect app.game == games[turn] and app.selected_move() == move and app.attempt > attempt
  }

  at_the_start = copy app
  app.undo()
  expect app == at_the_start
}

test "a win that's taken back keeps its stars, and the next is scored afresh" {
  var app = App.new(1, 1)
  _ = keys.solve(edit app)
  app.catch_up(Progress.new())
  app.undo()
  expect app.win is none and app.best() == 3

  app.ask_for_hint()
  app.play()
  app.catch_up(Progress.new())
  expect app.win?.stars() == 2 and app.best() == 3
}

type Action = up | down | left | right | play | undo | restart

test "the selected move is always allowed, and does what its preview showed" (
  actions: List<Action>,
) {
  var app = App.new(1, 7)
  for action in actions {
    expected = app.preview()
    expect (expected is not none) == (app.game.status() == :playing)
    match action {
      :up => app.choose_worker(-1)
      :down => app.choose_worker(1)
      :left => app.choose_card(-1)
      :right => app.choose_card(1)
      :undo => app.undo()
      :restart => app.restart()
      :play => {
        before = app.game.family
        app.play()
        expect app.game.family == (expected else before)
      }
    }
  }
}
