import sim
import system { FakeDisk, FakeEnv, FakeLog }
import tasks
import ./levels { LevelId }
import /test/keys

with Env = FakeEnv { vars: Map.of_pairs([("HOME", "/home/me"), ("XDG_STATE_HOME", "/state")]) },
  Fs, Disk, FileInfo, FileControl = FakeDisk.new(),
  Log = FakeLog.new()

const saved_file = "/state/after-you/progress.json"

// A running game, without its screen or workers.
type Player { state: App, saves: Store = Store.new() }

type SmallLevel = Int where 1 <= it <= 3
type Action = hint | win | open(SmallLevel) | list

fn Player.start(number: SmallLevel, seed: u32 = 1) -> Player {
  var player = Player { state: App.new(seed, number) }
  player.saves.sync(edit player.state)
  player
}

fn Player.act(edit self, action: Action) {
  match action {
    :hint => {
      if @state.game.is_won() { @state.restart() }
      @state.ask_for_hint()
    }
    :open(number) => @state.open(number)
    :list => @state.open_list()
    :win => {
      @state.restart()
      _ = keys.solve(edit @state)
    }
  }

  if @state.needs_sync { @saves.sync(edit @state) }
}

fn on_disk(number: SmallLevel) -> progress.Record {
  (load() catch e { panic("{e}") }).progress.of(LevelId { seed: 1, number })
}

test "progress goes under XDG_STATE_HOME, or else under the home folder, and nowhere else" {
  (state_home, expected) = each(
    (some("/state"), saved_file),
    (some(""), "/home/me/.local/state/after-you/progress.json"),
    (none, "/home/me/.local/state/after-you/progress.json"),
  )
  _ = Env.vars.swap_remove("XDG_STATE_HOME")
  if state_home is some(value) { Env.vars["XDG_STATE_HOME"] = value }
  expect Player.start(1).saves.failure is none and Fs.files.keys() == [expected]
}

test "however two games take turns, the best stars and the most hints are kept" (
  turns: List<(Bool, Action)>,
) {
  run_as_written()
  var players = [Player.start(1), Player.start(1)], hints = [0; 4], best = [0; 4]
  for (is_second, action) in turns {
    edit player = players[if is_second { 1 } else { 0 }]
    hints_shown = player.state.hints()
    player.act(action)
    number = player.state.level.number
    if action is :hint {
      hints[number] = max(hints[number], min(hints_shown, player.state.level.solution.size) + 1)
    }

    // These levels' known solutions take par moves.
    if action is :win {
      earned = 3 - min(hints[number], 2)
      expect player.state.win?.stars() == earned
      best[number] = max(best[number], earned)
    }

    expect player.state.hints() == hints[number] and player.state.progress.total(1) == best.sum()
    for other in 1..=3 {
      expect on_disk(other).hints == hints[other] and on_disk(other).stars == best[other]
    }
  }
}

// Logs each thing that the screen would show with no warning.
fn hint_and_win(number: SmallLevel) {
  var player = Player.start(number)
  player.act(:hint)
  if player.saves.failure is none { Log.line("{number} hints {player.state.hints()}") }
  player.act(:win)
  if player.saves.failure is none { Log.line("{number} stars {player.state.best()}") }
}

test "what was shown as saved outlasts games at once, kills, a failing disk and a power cut" {
  simulate(() => sim.with_crashes(() => { _ = tasks.map_index(3, i => hint_and_win(1 + i % 2)) }))

  Disk.restart(Sim.below(9))
  for number in 1..=2 {
    for count in 1..=3 {
      if Log.lines.has("{number} hints {count}") { expect on_disk(number).hints >= count }
      if Log.lines.has("{number} stars {count}") { expect on_disk(number).stars >= count }
    }
  }
}

test "a file that can't be understood is left untouched, and this run still has its stars" {
  _ = Player.start(1)
  good = Fs.files[saved_file].utf8_lossy()
  damaged = each(
    Text("not progress"),
    Text(""),
    Text("\{}"),
    copy good[..good.size - 1],
    good.replace(`"stars":0`, `"stars":4`),
    good.replace(`"hints":0`, `"hints":0,"from_a_later_version":1`),
    good.replace(`[[`, `[[{"seed":1,"number":1},{"stars":3,"hints":0}],[`),
  )
  Fs.files[saved_file] = copy damaged.bytes

  var player = Player.start(1)
  player.act(:win)
  expect player.saves.failure?.reason() == "after-you/progress.json can't be understood"
  expect player.state.best() == 3 and Fs.files.values() == [damaged.into_bytes()]
}

test "so is one that can't be read or written, and all is saved once it can be" {
  var player = Player.start(1)
  before = copy Fs.files
  if each(true, false) { Fs.denied = [saved_file] } else { Fs.free_bytes = 0 }
  for action in [Action.win, :open(2), :hint] { player.act(action) }
  expect player.saves.failure is not none and Fs.files == before

  (Fs.denied, Fs.free_bytes) = ([], 1_000_000)
  player.saves.sync(edit player.state)
  expect player.saves.failure is none and on_disk(1).stars == 3 and on_disk(2).hints == 1
}

test "with no home, nothing is written" {
  Env.vars.clear()
  expect Player.start(1).saves.failure?.reason() == "no absolute path in XDG_STATE_HOME or HOME"
  expect Fs.files.is_empty()
}

test "a game that's stuck in a save holds this one up just once, and its hints still count" {
  run_as_written()
  var player = Player.start(1), other = Player.start(1)
  other.act(:hint)
  _ = tasks.all(
    () => {
      _ = tasks.sleep(1s)
      began = Clock.monotonic()
      for action in [Action.win, :list, :open(2), :hint, :hint] { player.act(action) }
      expect Clock.monotonic() - began < 2s
      expect player.saves.failure?.reason() == "its file is busy, perhaps with a suspended game"
    },
    () => io.save_with("/state/after-you/progress.json", add => {
      add(io.read("/state/after-you/progress.json"))
      _ = tasks.sleep(1m)
    }),
  )

  player.saves.sync(edit player.state)
  expect player.saves.failure is none and on_disk(1).stars == 2 and on_disk(2).hints == 2
}

test "a hint or a win doesn't make its level the one last opened" {
  var first = Player.start(1)
  _ = Player.start(3)
  first.act(each(Action.hint, Action.win, Action.list))
  expect load().level_to_carry_on(1) == 3
}

type Seat = Int where 0 <= it <= 2
type Event = acts(Seat, Action) | saves(Seat) | deleted | copied | put_back

// Where a player would expect to carry on from.
type Places { last_seed: u32? = none, numbers: Map<u32, LevelNumber> = Map() }

fn Places.open(edit self, id: LevelId) {
  @last_seed = id.seed
  @numbers[id.seed] = id.number
}

test "whatever becomes of the file, a save leaves a place to carry on from, and moves no other" (
  events: List<Event>,
) {
  run_as_written()
  var players = [Player.start(1), Player.start(2), Player.start(3, seed: 2)], places = Places {}
  for player in players { places.open(player.state.level.id()) }
  var older = (copy Fs.files[saved_file], copy places)
  for event in events {
    match event {
      :deleted => {
        io.remove(saved_file)
        places = Places {}
      }
      :copied => if Fs.files.get(saved_file) is some(bytes) { older = (bytes, places) }
      :put_back => (Fs.files[saved_file], places) = older
      :acts(seat, _) | :saves(seat) => {
        edit player = players[seat]
        if event is :acts(_, action) { player.act(action) }
        player.saves.sync(edit player.state)
        id = player.state.level.id()
        if event is :acts(_, :open(_)) or not places.numbers.has(id.seed) { places.open(id) }
      }
    }

    saved = load()
    expect saved.last_seed() == places.last_seed
    for seed in [u32(1), 2] {
      from = places.numbers.get(seed) else 1
      expect saved.level_to_carry_on(seed) == saved.progress.first_unwon(seed, from)
    }
  }
}

// Drawn text seldom looks like a path, so these are put together from a path's parts.
table Piece | text: Str {
  slash     | "/"
  name      | "state"
  here      | "./"
  above     | "../"
  tilde     | "~"
  space     | " "
}

test "whatever the variables hold, it's the first absolute one that's used, or else none" (
  state_home: List<Piece>?,
  home: List<Piece>?,
) {
  run_as_written()
  Env.vars.clear()
  var expected: Text? = none
  for (name, pieces, below) in [
    ("HOME", home, "/.local/state"),
    ("XDG_STATE_HOME", state_home, ""),
  ] {
    value = (pieces else continue).map(piece => piece.text).join("")
    Env.vars[name] = value
    if pieces?.first() is some(:slash) { expected = "{value}{below}/after-you/progress.json" }
  }

  if expected is some(path) {
    expect file().display() == system.any_path(path).display()
  } else {
    expect Player.start(1).saves.failure is not none and Fs.changes_tried == 0
  }
}
