import ./game { Move }
import ./levels
import ./samples

test "an order reads back" (order: Order) { expect parse(order.line()) == order }

test "a notice reads back" (notice: Notice) { expect parse_notice(notice.line()) == notice }

test "anything else is rejected" {
  line = each("", "nice 1", "nice 1 20", "nice 1 -1", "nice -1 1", "child 0 x", "rude 1 1")
  expect parse(line) is none and parse_notice(line) is none
}

test "a child's birth comes between its parent's steps" {
  var game = Game.new(samples.puzzle())
  for move in samples.solution() { game.play(move) }
  expect for_game(game)
    == [:have_child(0, 1), :be_polite(1, 2), :have_child(1, 2), :be_polite(1, 3)]
}

// What Linux would make of the orders, as each worker's parent and niceness.
fn carried_out(orders: [Order]) -> List<(WorkerId?, Int)> {
  var processes: List<(WorkerId?, Int)> = [(none, 0)]
  for order in orders {
    match order {
      :be_polite(worker, niceness) => {
        expect niceness > processes[worker].1
        processes[worker].1 = niceness
      }
      :have_child(parent, child) => {
        expect child == processes.size
        processes.push((parent, processes[parent].1))
      }
    }
  }

  processes
}

test "after any moves, the orders lead to the game's family" (number: u8, moves: List<(u8, u8)>) {
  var game = Game.new(levels.generate(3, 1 + number % 9).puzzle)
  for (card, worker) in moves {
    earlier = for_game(game)
    game.play(Move { card: card % 6, worker: worker % game.family.size() }) catch _ { continue }
    orders = for_game(game)
    expect orders.starts_with(earlier)
    expect carried_out(orders)
      == game.family.workers.map(each => (each.parent(), Int(each.niceness)))
  }
}
