// Draws the list of a seed's levels, with their best stars.
import extra/term_ui as ui
import extra/tui { Style }
import ./app { App }
import ./levels { LevelId, LevelNumber }
import ./stars

// ui.list would also take Home, End, the page keys and the mouse, which have to do nothing here.
pub fn show(state: App, selected: LevelNumber) {
  numbers = state.progress.listed(state.level.seed)
  at = numbers.find(selected) else panic("the selected level is listed")
  width = "{numbers[numbers.size - 1]}".size
  ui.with_size((_, rows) => {
    // The selection stays as near the middle as the ends of the list allow.
    first = max(min(at - rows / 2, numbers.size - rows), 0)
    for number in numbers[first..].first_items(rows) {
      best = state.progress.of(LevelId { seed: state.level.seed, number }).stars
      is_selected = number == selected
      ui.row(gap: 1, () => {
        ui.label(if is_selected { "▸" } else { " " }, style: Style { color: :magenta, bold: true })
        ui.label("Level {"{number}".pad_end(width)}", style: Style {
          reverse: is_selected,
          bold: is_selected,
        })

        ui.label(" {stars.best_text(best)}", style: Style { dim: best == 0 })
      })
    }
  })
}
