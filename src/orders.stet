// What the game and its worker processes say to each other, a line at a time.
import ./family { WorkerId }
import ./game { Game }
import ./weights { Niceness }

pub type Order =
  | be_polite(worker: WorkerId, niceness: Niceness)
  | have_child(parent: WorkerId, child: WorkerId)

pub fn Order.line(self) -> Text {
  match self {
    :be_polite(worker, niceness) => "nice {worker} {niceness}\n"
    :have_child(parent, child) => "child {parent} {child}\n"
  }
}

pub fn parse(line: [u8]) -> Order? {
  [verb, first, second] = line.words().list() else return none
  worker = try WorkerId.of(try first.to_int())
  number = try second.to_int()
  if verb == "nice" { return :be_polite(worker, try Niceness.of(number)) }
  if verb == "child" { return :have_child(worker, try WorkerId.of(number)) }
  none
}

// Returns the orders that turn one fresh worker into this game's family. A move only adds to the
// end of the list. No order gives a newborn its niceness, since Linux sees to that.
pub fn for_game(game: Game) -> List<Order> {
  var replay = Game.new(game.puzzle)
  var orders = births_from(1, replay)
  for move in game.played {
    before = copy replay.family
    replay.play(move) catch refusal { panic("{refusal.message}") }
    for id, worker in before.workers {
      niceness = replay.family.workers[id].niceness
      if niceness != worker.niceness { orders.push(:be_polite(id, niceness)) }
    }

    orders.append(births_from(before.size(), replay))
  }

  orders
}

fn births_from(first: WorkerId, game: Game) -> List<Order> {
  var orders = List<Order>()
  for child in first..game.family.size() {
    parent = game.family.workers[child].parent() else panic("only the first worker has no parent")
    orders.push(:have_child(parent, child))
  }

  orders
}

// A worker says this once, as it starts. Anything else that it prints is a complaint.
pub data Greeting { worker: WorkerId, pid: Int }

pub fn Greeting.line(self) -> Text { "hello {@worker} {@pid}\n" }

pub fn parse_greeting(line: [u8]) -> Greeting? {
  [verb, worker, pid] = line.words().list() else return none
  if verb != "hello" { return none }
  Greeting { worker: try WorkerId.of(try worker.to_int()), pid: try pid.to_int() }
}
