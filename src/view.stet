// What the screen shows, and what each key does.
import extra/term_ui as ui
import extra/tui { Run, Style }
import ./app { App }
import ./board
import ./family { Card }
import ./level_list
import ./levels { LevelNumber }
import ./live { Live }
import ./stars { Win }

const columns_needed = 80
const rows_around_board = 9

const bold = Style { bold: true }
const faint = Style { dim: true }

// This runs again after every key or timer, so it changes the state only inside a handler.
pub fn show(edit state: App, live: Live, save_failure: Str? = none) {
  ui.with_size((columns, rows) => {
    rows_needed = board.height(state) + rows_around_board
    if columns < columns_needed or rows < rows_needed {
      ui.text("Please make the terminal at least {columns_needed} by {rows_needed}.", style: bold)
    }

    if state.list_selection is some(selected) {
      list_page(state, selected, save_failure)
    } else {
      page(state, live, save_failure)
    }
  })

  if state.list_selection is some(selected) {
    handle_list_keys(edit state, selected)
  } else {
    handle_keys(edit state)
  }

  if ui.is_pressed(:char('q')) { ui.quit() }
}

fn list_page(state: App, selected: LevelNumber, save_failure: Str?) {
  ui.column(height: :fill, padding: (1, 0), () => {
    title(state, "Levels", () => {
      ui.label("Total: {stars.text(state.progress.total(state.level.seed))}", style: bold)
    })

    save_warning(save_failure)
    level_list.show(state, selected)
    ui.label("↑↓ level  Enter open  l back  q quit", style: faint)
  })
}

fn handle_list_keys(edit state: App, selected: LevelNumber) {
  if ui.is_pressed(:up) { state.choose_level(-1) }
  if ui.is_pressed(:down) { state.choose_level(1) }
  if ui.is_pressed(:enter) { state.open(selected) }
  if ui.is_pressed(:char('l')) { state.close_list() }
}

fn page(state: App, live: Live, save_failure: Str?) {
  ui.column(height: :fill, padding: (1, 0), () => {
    title(state, "Level {state.level.number}", () => {
      ui.label("par {state.par}")
      ui.label("{state.game.moves_left().with_noun("move", "moves")} left", style: bold)
    })

    save_warning(save_failure)
    ui.column(gap: 1, () => {
      ui.canvas(
        height: :fixed(board.height(state)),
        (edit frame) => board.draw(edit frame, state, live),
      )
      hand(state)
    })

    stars_at_stake(state)
    message(state)
    if state.win is some(win) { ui.label(verdict(win), style: Style { color: :green }) }
    ui.spacer()
    live_summary(live)
    ui.label(key_help(state), style: faint)
  })
}

fn handle_keys(edit state: App) {
  if ui.is_pressed(:up) { state.choose_worker(-1) }
  if ui.is_pressed(:down) { state.choose_worker(1) }
  if ui.is_pressed(:left) { state.choose_card(-1) }
  if ui.is_pressed(:right) { state.choose_card(1) }
  if ui.is_pressed(:enter) { state.play() }
  if ui.is_pressed(:char('u')) { state.undo() }
  if ui.is_pressed(:char('h')) { state.ask_for_hint() }
  if ui.is_pressed(:char('r')) { state.restart() }
  if ui.is_pressed(:char('n')) { state.next_level() }
  if ui.is_pressed(:char('l')) { state.open_list() }
}

fn key_help(state: App) -> Text {
  undo = if state.can_undo() { "u undo  " } else { "" }
  match state.game.status() {
    :playing => "↑↓ worker  ←→ card  Enter play  {undo}h hint  r restart  l levels  q quit"
    :won => "n next level  {undo}r replay  l levels  q quit"
    :out_of_moves => "{undo}r restart  l levels  q quit"
  }
}

fn title(state: App, heading: Str, on_the_right: fn()) {
  ui.row(gap: 2, () => {
    ui.label("After You, Please", style: bold)
    ui.label(heading)
    ui.label("seed {state.level.seed}", style: faint)
    ui.spacer()
    on_the_right()
  })
}

// The screen has no row to spare, so this takes the blank one under the title.
fn save_warning(failure: Str?) {
  reason = failure else return ui.label("")
  ui.label("Progress isn't being saved: {reason}", style: Style { color: :red })
}

fn live_summary(live: Live) {
  if live.trouble is some(trouble) {
    return ui.label("Trouble with the workers: {trouble}", style: Style { color: :red })
  }

  portion = if live.meter.usage() is some(usage) {
    ", and get {usage.family_percent}% of it"
  } else {
    ""
  }

  ui.label("The workers share processor {live.cpu}{portion}.", style: faint)
}

fn card_text(card: Card) -> Text { "+{card.steps} {card.reach.name}" }

fn hand(state: App) {
  var runs = [Run { text: "  Cards ", style: faint }] + List<Run>()
  for position, card in state.game.puzzle.hand {
    is_selected = position == state.card and state.game.status() is :playing
    style = Style { bold: is_selected, reverse: is_selected }
    runs.push(
      if state.game.holds(position) {
        Run { text: "[{card_text(card)}]", style }
      } else {
        Run { text: "·".repeat(card_text(card).size + 2), style: faint }
      }
    )
    runs.push(Run { text: " " })
  }

  ui.styled_text(runs, wraps: false)
}

fn stars_at_stake(state: App) {
  ui.row(gap: 1, () => {
    ui.label("  Best:", style: faint)
    ui.label("{stars.best_text(state.best())}.")
    if state.game.status() is not :playing { return }

    allowed = stars.most_allowed(state.hints())
    ui.label("You can earn up to {stars.text(allowed)}.")
    if stars.most_allowed(state.hints() + 1) < allowed {
      ui.label("Pressing h would cost one.", style: Style { color: :yellow })
    }
  })
}

fn verdict(win: Win) -> Text {
  earned = "You earned {stars.text(win.stars())}"
  over_par = "it took {win.moves} moves where par is {win.par}"
  match win.stars() {
    3 => "{earned}."
    1 => "{earned}: a hint has shown a move of this level."
    _ if win.hints == 0 => "{earned}: {over_par}."
    _ if win.moves == win.par => "{earned}: you asked for a hint on this level."
    else => "{earned}: {over_par}, and you asked for a hint."
  }
}

fn message(state: App) {
  match state.game.status() {
    :playing if state.hints() > 0 => ui.text(hint(state))
    :playing => ui.text(tip(state.level.number))
    :won => ui.text("Solved! Everyone has their share. How very kind.", style: Style {
      color: :green,
      bold: true,
    })
    :out_of_moves => ui.text(
      "Out of moves. Press u to take back the last one, or r to restart.",
      style: Style { color: :red, bold: true },
    )
  }
}

fn hint(state: App) -> Text {
  if state.hinted_moves().is_empty() {
    return "Each worker now shows a niceness to aim for. Press h again to see a move."
  }

  moves = state.hinted_moves().map(move => {
    "{card_text(state.game.puzzle.hand[move.card])} on {board.name(move.worker)}"
  })

  "From the start: {moves.join(", then ")}."
}

table tip(level_number: Int) -> Str {
  1    => "These workers share one processor. Play a card to make one more polite, so that each share meets its target."
  2    => "Each step of niceness costs about a fifth of a worker's weight. Three steps roughly halve it."
  3    => "A branch card reaches a worker and all of its descendants."
  4    => "A child is on the way. It starts with the niceness that its parent has at that moment, so the order of your moves matters."
  else => "Bring every share within half a point of its target."
}
