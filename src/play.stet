// The loop of play, which keeps the saved progress, the workers and the screen in step with the
// game. src/stopping.stet sees to what happens when it ends.
import screen_io { ScreenIo }
import tasks
import extra/term_ui as ui
import ./app { App }
import ./crew { Crew }
import ./store { Store }
import ./view

// Returns at q or Ctrl-C, or once it's canceled.
pub fn until_stopped(edit state: App, edit workers: Crew, edit saves: Store) -> ui.Ending {
  options = ui.Options { uses_mouse: false }
  ui.run_without_undo(options, (edit provider) => with ui.View = edit provider {
    if state.needs_sync or (saves.failure is not none and ui.every("save again", 1s)) {
      saves.sync(edit state)
    }

    workers.follow(state.attempt, state.game)
    if ui.every("measure", 250ms) {
      workers.listen()
      workers.measure(ui.elapsed())
    }

    view.show(edit state, workers.live, saves.failure?.reason())
    if ui.is_pressed(:char('z'), mods: :ctrl) {
      workers.pause_while(() => { _ = ScreenIo.suspend() })

      // If a signal woke the game only to end it, the screen is still the shell's.
      if tasks.is_canceled() { ui.quit() } else { ui.repaint() }
    }
  })
}
