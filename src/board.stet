// Draws the family tree, with each worker's niceness, its predicted share, its target and its live
// share.
import extra/tui { Color, Frame, Style }
import ./app { App }
import ./family { Family, Worker, WorkerId }
import ./game { is_on_target, max_workers }
import ./live { Live }
import ./weights { Share, percent }

const names: [Str; max_workers] = ["Ada", "Bea", "Cy", "Dot", "Eli", "Flo", "Gus"]

pub fn name(id: WorkerId) -> Str { names[id] }

// A heading, and two rows for each worker.
pub fn height(state: App) -> Size { 1 + 2 * state.game.puzzle.targets.size }

const niceness_column = 18
const predicted_column = 26

// The room after a bar, for its percentage and, after a prediction, for a preview.
const predicted_text_width = 17
const live_text_width = 7

const faint = Style { dim: true }
const preview_style = Style { color: :magenta, bold: true }
const missing_style = Style { color: :red }
const target_color: Color = :yellow
const live_color: Color = :numbered(75)

// Every bar is drawn to one scale, on which `full_share` fills `width` cells.
data Scale { width: Size, full_share: Size }

// Ends the scale at the first multiple of 10% that has room for all of these shares.
fn Scale.fitting(amounts: [Share], columns: Size) -> Scale {
  claim every amount in amounts { amount <= result.full_share }
  claim any amount in amounts { amount > result.full_share - 100 }

  largest = amounts.max() else panic("a family is never empty")
  Scale {
    width: max(columns - predicted_column - predicted_text_width - live_text_width, 0) / 2,
    full_share: largest.round_up(100),
  }
}

// The length of a bar. The scale doesn't follow the live shares, or it would jitter, so one of them
// may be cut off at its end.
fn Scale.half_cells(self, amount: Share) -> Size {
  // The length is in proportion to the share, rounded up.
  claim if amount <= @full_share {
    (result - 1) * @full_share < 2 * @width * amount <= result * @full_share
  } else {
    result == 2 * @width
  }

  // A bar never runs into the text after it, and a share never looks like nothing.
  claim result <= 2 * @width
  claim if amount > 0 and @width > 0 { result > 0 }

  (2 * @width * min(amount, @full_share)).ceil_div(@full_share)
}

fn Scale.live_column(self) -> Int { predicted_column + @width + predicted_text_width }

pub fn draw(edit frame: Frame, state: App, live: Live) {
  everyone = state.level.solved_family()
  scale = Scale.fitting(state.game.family.shares() + state.game.puzzle.targets, frame.columns)
  preview = state.preview()

  frame.put(2, 0, "Worker", faint)
  frame.put(niceness_column, 0, "Nice", faint)
  frame.put(predicted_column, 0, "Predicted", Style { color: :cyan })
  frame.put(predicted_column + 10, 0, "over", faint)
  frame.put(predicted_column + 15, 0, "target", Style { color: target_color })
  frame.put(scale.live_column(), 0, "Live, from /proc", Style { color: live_color })
  for position, id in everyone.in_tree_order() {
    row = 1 + 2 * position
    draw_name(edit frame, row, state, everyone, id)
    if state.hints() > 0 {
      aim = "aim {everyone.workers[id].niceness}"
      frame.put(niceness_column + 1, row + 1, aim, Style { color: target_color })
    }

    draw_prediction(edit frame, row, state, scale, id)
    if state.game.family.workers.get(id) is some(worker) {
      draw_live(edit frame, row, live, scale, id, worker)
    }

    if preview is some(next) {
      draw_preview(edit frame, row, state.game.family, next, scale, id)
    }
  }
}

fn draw_name(edit frame: Frame, row: Int, state: App, everyone: Family, id: WorkerId) {
  // The line from a parent carries on down for as long as it has a younger child to reach.
  lineage = everyone.workers[id].ancestors + [id]
  for depth, member in lineage[1..] {
    parent = everyone.workers[member].parent()
    goes_on = everyone.workers[member + 1..].any(worker => worker.parent() == parent)
    line = if goes_on { "│" } else { " " }
    corner = if goes_on { "├" } else { "└" }
    frame.put(2 + 2 * depth, row, if member == id { corner } else { line }, faint)
    frame.put(2 + 2 * depth, row + 1, line, faint)
  }

  column = 2 * lineage.size
  if everyone.has_children(id) { frame.put(column, row + 1, "│", faint) }
  is_selected = id == state.worker and state.game.status() is :playing
  if is_selected { frame.put(0, row, "▸", preview_style) }
  style = Style { reverse: is_selected, bold: is_selected, dim: id >= state.game.family.size() }
  frame.put(column, row, name(id), style)
}

fn draw_prediction(edit frame: Frame, row: Int, state: App, scale: Scale, id: WorkerId) {
  game = state.game
  target = game.puzzle.targets[id]
  draw_bar(edit frame, predicted_column, row + 1, scale, target, :upper, target_color)
  if id >= game.family.size() {
    birth = game.puzzle.births[id - game.puzzle.founders.size()]
    frame.put(predicted_column, row, "born after move {birth.after_move}", faint)
    return
  }

  frame.put(niceness_column, row, "{game.family.workers[id].niceness}".pad_start(2), Style {})
  amount = game.family.shares()[id]
  is_met = is_on_target(amount, target)
  draw_bar(
    edit frame,
    predicted_column,
    row,
    scale,
    amount,
    :lower,
    if is_met { :green } else { :cyan },
  )
  if is_met {
    frame.put(predicted_column + scale.width + 8, row + 1, "✓", Style { color: :green })
  }
}

// Shows what the selected move would change.
fn draw_preview(
  edit frame: Frame,
  row: Int,
  now: Family,
  next: Family,
  scale: Scale,
  id: WorkerId,
) {
  worker = next.workers.get(id) else return
  is_changed = now.workers.get(id)?.niceness != worker.niceness
  if is_changed {
    frame.put(niceness_column + 3, row, "→ {worker.niceness}", preview_style)
  }

  style = Style { ..preview_style, bold: is_changed }
  frame.put(predicted_column + scale.width + 8, row, "→ {percent(next.shares()[id])}", style)
}

fn draw_live(edit frame: Frame, row: Int, live: Live, scale: Scale, id: WorkerId, worker: Worker) {
  column = scale.live_column()
  match live.fate(id, worker.ancestors) {
    :starting => frame.put(column, row, "starting", faint)
    :never_started => frame.put(column, row, "never started", missing_style)
    :gone(pid) => frame.put(column, row, "pid {pid} is gone", missing_style)
    :unread(_) => frame.put(column, row, "measuring", faint)
    :running(pid, niceness) => {
      frame.put(column, row + 1, "pid {pid}  nice {niceness}", faint)
      usage = live.meter.usage() else return frame.put(column, row, "measuring", faint)
      draw_bar(edit frame, column, row, scale, usage.shares[id], :lower, live_color)
    }
  }
}

// A bar fills half of its row, so that a prediction touches its target and not the next worker's.
table Half | cell: Str | half_cell: Str {
  upper    | "▀"       | "▘"
  lower    | "▄"       | "▖"
}

fn draw_bar(
  edit frame: Frame,
  column: Int,
  row: Int,
  scale: Scale,
  amount: Share,
  half: Half,
  color: Color,
) {
  half_cells = scale.half_cells(amount)
  bar = half.cell.repeat(half_cells / 2) + half.half_cell.repeat(half_cells % 2)
  frame.put(column, row, bar, Style { color })
  frame.put(column + scale.width + 1, row, percent(amount).pad_start(6), Style { color })
}
