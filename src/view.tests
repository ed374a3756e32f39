// A Session runs the view with no terminal.

const down = "\x1b[B"
const right = "\x1b[C"

// Returns the text on the screen after these keys are typed.
fn screen_after(level_number: Int, keys: Str) -> Text {
  var state = App.new(1, level_number), session = ui.Session.new((80, 24))
  session.send_keys(keys)
  session.render((edit provider) => with ui.View = edit provider { show(edit state) }).text()
}

// Returns a worker's two rows, without their bars and with one space between words.
fn rows_of(name: Str, screen: Str) -> Text {
  lines = screen.lines()
  at = lines.find_where(line => line.words().has(name)) else panic("{name} isn't shown")
  both = "{lines[at]} / {lines[at + 1]}"
  both.words().filter(word => not "▄▖▀▘│├└".contains(word.first_bytes(3))).join(" ")
}

test "a level shows predictions, targets, the cards and the selected move" {
  screen = screen_after(1, "")
  expect screen.contains("Level 1") and screen.contains("1 move left")
  expect rows_of("Ada", screen) == "▸ Ada 0 → 1 50.0% → 44.5% / 70.8%"
  expect rows_of("Bea", screen) == "Bea 0 50.0% → 55.5% / 29.2%"
  expect screen.contains("[+1 one] [+4 one]")
}

test "the right move wins, and opens the next level" {
  screen = screen_after(1, "{down}{right}\r")
  expect screen.contains("Solved!") and rows_of("Bea", screen) == "Bea 4 29.2% / 29.2% ✓"
  expect screen_after(1, "{down}{right}\rn").contains("Level 2")
}

test "a wrong move can only be mended by restarting" {
  expect screen_after(1, "\r\rn").contains("Out of moves")
  expect screen_after(1, "\rr") == screen_after(1, "")
}

test "a child is announced, previewed and then born" {
  expect rows_of("Dot", screen_after(4, down)) == "Dot → 2 born after move 1 → 19.5% / 9.9%"
  expect rows_of("Dot", screen_after(4, "{down}\r")).starts_with("Dot 2 19.5%")
}

test "the largest family fits in 80 by 24, drawn as a tree" {
  screen = screen_after(9, "")
  expect not screen.contains("…") and screen.contains("q quit")
  for branch in ["   ├ Bea", "   │ ├ Cy", "   │ └ Dot", "   │     └ Gus", "   └ Eli"] {
    expect screen.contains(branch)
  }
}

test "any keys can be pressed, on a screen of any size" (choices: List<u8>, columns: u8, rows: u8) {
  var state = App.new(1, 4), session = ui.Session.new((columns, rows % 40))
  _ = session.render((edit provider) => with ui.View = edit provider { show(edit state) })
  for choice in choices.first_items(20) {
    events = session.active_events()
    session.send_event(events[choice % events.size])
    frame = session.render((edit provider) => with ui.View = edit provider { show(edit state) })
    expect frame.columns == columns
  }
}
