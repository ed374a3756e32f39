// A family of workers as the game sees it, and the two things that can happen to one: some of its
// workers become more polite, or one of them has a child.
import ./weights { Niceness, Share, max_niceness }

// A worker's place in the order of birth. The first worker is everyone's ancestor.
pub type WorkerId = Size

// `ancestors` runs from the first worker down to this one's parent.
pub data Worker { ancestors: List<WorkerId>, niceness: Niceness }

pub fn Worker.parent(self) -> WorkerId? { @ancestors.last() }

// A branch is a worker with all of its descendants.
pub type Reach = one | branch
pub type Steps = Int where 1 <= it <= max_niceness

// A way to make workers more polite.
pub data Card { reach: Reach, steps: Steps }

pub type Family { pub readonly workers: List<Worker> }
  claim @workers.size > 0

  // It's a tree. Everyone but the first has an older parent, and that parent's ancestors.
  claim every id, worker in @workers {
    if worker.ancestors.last() is some(parent) {
      parent < id and worker.ancestors == @workers[parent].ancestors + [parent]
    } else {
      id == 0
    }
  }

pub fn Family.new() -> Family { Family { workers: [Worker { ancestors: [], niceness: 0 }] } }

pub fn Family.size(self) -> Size { @workers.size }

pub fn Family.add_child(edit self, parent: WorkerId) {
  require parent < @workers.size

  // The child starts with its parent's niceness, and nobody else changes.
  claim @workers.size == (old @workers).size + 1 and @workers.starts_with(old @workers)
  claim @workers[@workers.size - 1].niceness == (old @workers)[parent].niceness
  claim @workers[@workers.size - 1].ancestors == (old @workers)[parent].ancestors + [parent]

  @workers.push(Worker {
    ancestors: @workers[parent].ancestors + [parent],
    niceness: @workers[parent].niceness,
  })
}

// Plays a card on the chosen worker. Niceness stops at its maximum, as it does in Linux.
pub fn Family.make_polite(edit self, card: Card, chosen: WorkerId) {
  claim @workers.size == (old @workers).size
  claim every id, before in old @workers {
    @workers[id].ancestors == before.ancestors
      and @workers[id].niceness == niceness_after(card, chosen, id, before)
  }

  // Nobody becomes less polite.
  claim every id, before in old @workers { @workers[id].niceness >= before.niceness }

  for id in 0..@workers.size {
    edit worker = @workers[id]
    if id == chosen or (card.reach is :branch and worker.ancestors.has(chosen)) {
      worker.niceness = min(worker.niceness + card.steps, max_niceness)
    }
  }
}

pub spec fn niceness_after(card: Card, chosen: Int, id: Int, worker: Worker) -> Int {
  is_reached = match card.reach {
    :one => id == chosen
    :branch => id == chosen or any ancestor in worker.ancestors { ancestor == chosen }
  }

  if is_reached { min(worker.niceness + card.steps, 19) } else { worker.niceness }
}

// So a branch card reaches the chosen worker, the children of whoever it reaches, and nobody else.
pub proof fn a_branch_follows_parents(family: Family, chosen: WorkerId, id: WorkerId) {
  require id < family.workers.size

  spec ancestors = family.workers[id].ancestors
  claim ancestors.has(chosen)
    == (ancestors.last() is some(parent)
      and (parent == chosen or family.workers[parent].ancestors.has(chosen)))
}

// The share that the weight table predicts for each worker.
pub fn Family.shares(self) -> List<Share> {
  claim result.size == @workers.size

  weights.shares(@workers.map(worker => worker.niceness))
}

pub fn Family.has_children(self, id: WorkerId) -> Bool {
  @workers.any(worker => worker.parent() == id)
}

// Lists the workers as a family tree is drawn, with each one just above its descendants.
pub fn Family.in_tree_order(self) -> List<WorkerId> {
  ids = List.filled_by(@workers.size, id => WorkerId(id))
  ids.sorted_by(id => @workers[id].ancestors + [id])
}
