// What the screen shows, and what each key does.
import extra/term_ui as ui
import ./weights

pub fn show() {
  ui.panel("After You, Please", height: :fill, () => weight_table())
  if ui.is_pressed(:char('q'), help: "quit") { ui.quit() }
  ui.key_help()
}

fn weight_table() {
  for first in [0, 10] {
    var nicenesses = "niceness", amounts = "weight  "
    for niceness in first..first + 10 {
      nicenesses.add("{niceness}".pad_start(6))
      amounts.add("{weights.weight(niceness)}".pad_start(6))
    }

    ui.label(nicenesses)
    ui.label(amounts)
  }
}
