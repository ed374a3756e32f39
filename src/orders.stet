// What the game and its worker processes say to each other, a line at a time.
import ./family { Family, Worker, WorkerId }
import ./game { Game }
import ./weights { Niceness }

pub type Order =
  | be_polite(worker: WorkerId, niceness: Niceness)
  | have_child(parent: WorkerId, child: WorkerId)

pub fn Order.line(self) -> Text {
  match self {
    :be_polite(worker, niceness) => "nice {worker} {niceness}\n"
    :have_child(parent, child) => "child {parent} {child}\n"
  }
}

pub fn parse(line: [u8]) -> Order? {
  [verb, first, second] = line.words().list() else return none
  worker = try WorkerId.of(try first.to_int())
  number = try second.to_int()
  if verb == "nice" { return :be_polite(worker, try Niceness.of(number)) }
  if verb == "child" { return :have_child(worker, try WorkerId.of(number)) }
  none
}

// The parent and niceness of a worker's process after these orders, or none if they never start it.
// A worker ignores an order to be less polite, and Linux gives a child its parent's niceness.
spec fn process_under(orders: [Order], id: Int) -> (WorkerId?, Int)? {
  order = orders.last() else return if id == 0 { (none, 0) } else { none }
  earlier = orders[..orders.size - 1]
  match order {
    :be_polite(worker, niceness) if worker == id => {
      (parent, before) = try process_under(earlier, id)
      (parent, max(before, niceness))
    }
    :have_child(parent, child) if child == id => (parent, (try process_under(earlier, parent)).1)
    else => process_under(earlier, id)
  }
}

// The orders give this worker a process, with its parent and its niceness.
spec fn lead_to(orders: [Order], id: Int, worker: Worker) -> Bool {
  process_under(orders, id) is some((parent, niceness))
    and parent == worker.parent()
    and niceness == worker.niceness
}

// Returns the orders that turn one fresh worker into this game's family. A move only adds to the
// end of the list. No order gives a newborn its niceness, since Linux sees to that.
pub fn for_game(game: Game) -> List<Order> {
  claim every id, worker in game.family.workers { lead_to(result, id, worker) }

  var replay = Game.new(game.puzzle), orders = List<Order>()
  add_births(edit orders, 1, replay.family)
  for turn, move in game.played {
    invariant identical(replay.puzzle, game.puzzle) and replay.played == game.played[..turn]

    // The processes keep step with the replay, a move at a time.
    invariant every id, worker in replay.family.workers { lead_to(orders, id, worker) }

    before = copy replay.family
    replay.play(move) catch refusal { panic("{refusal.message}") }
    for id, worker in before.workers {
      invariant every told in 0..id { lead_to(orders, told, replay.family.workers[told]) }
      invariant every untold in id..before.workers.size {
        lead_to(orders, untold, before.workers[untold])
      }

      niceness = replay.family.workers[id].niceness
      if niceness != worker.niceness { orders.push(:be_polite(id, niceness)) }
    }

    add_births(edit orders, before.size(), replay.family)
  }

  orders
}

fn add_births(edit orders: List<Order>, first: WorkerId, members: Family) {
  proved require 1 <= first <= members.workers.size
  proved require every id, worker in members.workers {
    if id < first {
      lead_to(orders, id, worker)
    } else {
      worker.parent() is some(parent) and members.workers[parent].niceness == worker.niceness
    }
  }

  claim every id, worker in members.workers { lead_to(orders, id, worker) }

  for child in first..members.size() {
    parent = members.workers[child].parent() else panic("only the first worker has no parent")
    orders.push(:have_child(parent, child))
  }
}

// A parent says that its child is born, and the child says hello once it runs. Either may come
// first.
pub type News = born | hello

// Anything else that a worker prints is a complaint.
pub data Notice { news: News, worker: WorkerId, pid: Int }

pub fn Notice.line(self) -> Text { "{@news.name} {@worker} {@pid}\n" }

pub fn parse_notice(line: [u8]) -> Notice? {
  [verb, worker, pid] = line.words().list() else return none
  news = try News.from_name(try verb.utf8())
  Notice { news, worker: try WorkerId.of(try worker.to_int()), pid: try pid.to_int() }
}
