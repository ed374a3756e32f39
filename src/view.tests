// A Session runs the view with no terminal.
import ./family { WorkerId }
import ./levels { LevelId }
import ./proc { Stat }
import ./progress { Progress }
import ./samples { Busy, live_with }
import /test/keys { down, level_1, level_4_first_move, long_way, right, short_way, up }

// The view and all that it's given. `scores_wins` stands in for the store, which would score them.
type Display {
  state: App,
  session: ui.Session = ui.Session.new((80, 24)),
  live: Live = Live.new(3),
  save_failure: Text? = none,
  scores_wins: Bool = true,
}

fn Display.render(edit self) -> tui.Frame {
  @session.render((edit provider) => with ui.View = edit provider {
    if @scores_wins { @state.catch_up(Progress.new()) }
    show(edit @state, @live, @save_failure)
  })
}

// Types these keys, and returns the text on the screen.
fn Display.press(edit self, typed: Str) -> Text {
  @session.send_keys(typed)
  @render().text()
}

// Returns the text on the screen after these keys are typed.
fn screen_after(level_number: Int, typed: Str, live: Live = Live.new(3), seed: u32 = 1) -> Text {
  var display = Display { state: App.new(seed, level_number), live }
  display.press(typed)
}

// Returns a worker's two rows, without their bars and with one space between words.
fn rows_of(name: Str, screen: Str) -> Text {
  lines = screen.lines()
  at = lines.find_where(line => line.words().has(name)) else panic("{name} isn't shown")
  both = "{lines[at]} / {lines[at + 1]}"
  both.words().filter(word => not "▄▖▀▘│├└".contains(word.first_bytes(3))).join(" ")
}

test "a level shows predictions, targets, the cards and the selected move" {
  screen = screen_after(1, "")
  expect screen.contains("Level 1") and screen.contains("1 move left")
  expect rows_of("Ada", screen) == "▸ Ada 0 → 1 50.0% → 44.5% starting / 70.8%"
  expect rows_of("Bea", screen) == "Bea 0 50.0% → 55.5% starting / 29.2%"
  expect screen.contains("[+1 one] [+4 one]")
}

test "the title has the par, beside the moves that are left" {
  expect screen_after(10, "").lines()[0].ends_with("par 4  5 moves left")
}

test "the right move wins, and opens the next level" {
  screen = screen_after(1, level_1)
  expect screen.contains("Solved!") and rows_of("Bea", screen) == "Bea 4 29.2% starting / 29.2% ✓"
  expect screen_after(1, "{level_1}n").contains("Level 2")
}

test "a level can't be skipped" { expect screen_after(1, "n") == screen_after(1, "") }

test "a wrong move can be mended by restarting" {
  expect screen_after(1, "\r\rn").contains("Out of moves")
  expect screen_after(1, "\rr") == screen_after(1, "")
}

test "u takes back a move that lost, and that costs no star" {
  expect screen_after(1, "{right}\r")
    .contains("Out of moves. Press u to take back the last one, or r to restart.")
  screen = screen_after(1, "{right}\ru")
  expect screen.contains("1 move left") and screen.contains("[+1 one] [+4 one]")
  expect rows_of("Ada", screen).starts_with("▸ Ada 0 → 4 50.0%")
  expect rows_of("Bea", screen).starts_with("Bea 0 50.0%")
  expect screen_after(1, "{right}\ru{down}\r").contains("You earned 3 stars.")
}

test "a child whose birth is taken back is still to be born, and inherits afresh" {
  expect rows_of("Dot", screen_after(4, "{down}\r")).starts_with("Dot 2 ")
  screen = screen_after(4, "{down}\ru")
  expect screen.contains("2 moves left") and rows_of("Dot", screen).contains("born after move 1")
  expect rows_of("Bea", screen).starts_with("▸ Bea 0 → 2 33.3%")
  for name in ["Ada", "Cy"] { expect rows_of(name, screen).starts_with("{name} 0 33.3%") }

  expect rows_of("Dot", screen_after(4, "{down}\ru{right}\r")).starts_with("Dot 4 ")
  expect screen_after(4, "{down}\ru{right}\r{down}\r").contains("You earned 3 stars.")
}

test "Enter plays a move again, and each further u goes back one more, as far as the start" {
  lost = "{level_4_first_move}{down}{down}\r"
  screen = screen_after(4, "{lost}u")
  expect screen.contains("1 move left")
  expect rows_of("Ada", screen).starts_with("Ada 0 35.4%")
  expect rows_of("Cy", screen).starts_with("▸ Cy 0 → 2 35.4%")
  for name in ["Bea", "Dot"] { expect rows_of(name, screen).starts_with("{name} 4 14.6%") }

  again = screen_after(4, "{lost}u\r")
  expect again == screen_after(4, lost) and again.contains("Out of moves")
  expect rows_of("Cy", again).starts_with("Cy 2 25.9%")

  start = screen_after(4, "{lost}u\ruu")
  expect start.contains("2 moves left") and rows_of("Bea", start).starts_with("▸ Bea 0 → 4 ")
  expect screen_after(4, "{lost}u\ruuu") == start
}

test "moves that were taken back count against neither the limit nor par" {
  expect screen_after(9, keys.wrong_way, seed: 3).contains("Out of moves")
  screen = screen_after(9, "{keys.wrong_way}uu", seed: 3)
  expect screen.contains("2 moves left") and rows_of("Gus", screen).contains("born after move 4")
  expect rows_of("Bea", screen).starts_with("▸ Bea 2 → 5 14.4%")
  expect rows_of("Flo", screen).starts_with("Flo 2 → 5 14.4%")
  expect rows_of("Cy", screen).starts_with("Cy 2 14.4%")

  won = screen_after(9, "{keys.wrong_way}uu{down}\r", seed: 3)
  expect won.contains("You earned 3 stars.") and won.contains("1 move left")
}

test "u takes back a win, but not its stars" {
  screen = screen_after(4, "{keys.level_4}u")
  expect screen.contains("1 move left") and screen.contains("Best: 3 stars")
  expect not screen.contains("Solved!") and not screen.contains("You earned")
  expect screen_after(4, "{keys.level_4}un") == screen
  expect screen_after(4, "{keys.level_4}u\r") == screen_after(4, keys.level_4)
}

test "u does nothing at the start, in the list, after a restart or on a new level" {
  played = level_4_first_move
  (number, typed) = each(
    (4, ""),
    (4, down),
    (4, "{played}l"),
    (4, "{played}r"),
    (4, "{played}l\r"),
    (1, "{level_1}n"),
  )
  screen = screen_after(number, typed)
  expect screen_after(number, "{typed}u") == screen and not screen.contains("u undo")
  expect screen_after(4, "{played}lul") == screen_after(4, played)
}

test "the line of keys has u whenever there's a move to take back, and still fits" {
  (typed, expected) = each(
    ("\r", "↑↓ worker  ←→ card  Enter play  u undo  h hint  r restart  l levels  q quit"),
    ("\ru", "↑↓ worker  ←→ card  Enter play  h hint  r restart  l levels  q quit"),
    (short_way, "n next level  u undo  r replay  l levels  q quit"),
    (keys.wrong_way, "u undo  r restart  l levels  q quit"),
  )
  screen = screen_after(9, "hhhhhh{typed}", seed: 3)
  expect screen.lines()[23].trim() == expected and not screen.contains("…")
}

test "a child is announced, previewed and then born" {
  expect rows_of("Dot", screen_after(4, down)) == "Dot → 2 born after move 1 → 19.5% / 9.9%"
  expect rows_of("Dot", screen_after(4, "{down}\r")).starts_with("Dot 2 19.5%")
}

test "the largest family fits in 80 by 24, drawn as a tree" {
  screen = screen_after(9, "")
  expect not screen.contains("…") and screen.contains("q quit")
  for branch in ["   ├ Bea", "   │ ├ Cy", "   │ └ Dot", "   │     └ Gus", "   └ Eli"] {
    expect screen.contains(branch)
  }
}

test "any keys can be pressed, on a screen of any size" (choices: List<u8>, columns: u8, rows: u8) {
  session = ui.Session.new((columns, rows % 40))
  var display = Display { state: App.new(1, 4), session, scores_wins: each(true, false) }
  _ = display.render()
  for choice in choices.first_items(20) {
    events = display.session.active_events()
    display.session.send_event(events[choice % events.size])
    expect display.render().columns == columns
  }
}

test "live shares stand beside the predicted ones" {
  screen = screen_after(1, "", live_with([Busy { ticks: 26 }, Busy { ticks: 24 }]))
  expect rows_of("Bea", screen) == "Bea 0 50.0% → 55.5% 48.0% / 29.2% pid 71 nice 0"
  expect screen.contains("processor 3, and get 50% of it")
}

test "live shares neither win a level nor spoil a win" {
  on_target = live_with([Busy { ticks: 71 }, Busy { ticks: 29 }])
  expect not screen_after(1, "", on_target).contains("Solved!")
  screen = screen_after(1, level_1, live_with([Busy { ticks: 100 }, none]))
  expect screen.contains("Solved!") and screen.contains("pid 71 is gone")
}

test "a niceness that someone else raised shows on the live side only" {
  var live = Live.new(3), found = Map<WorkerId, Stat?>()
  live.hear(samples.hello(1))
  found[1] = Stat { niceness: 19, ticks: 0, start_time: 1, has_exited: false }
  live.record(0s, found)
  screen = screen_after(1, level_1, live)
  expect screen.contains("Solved!")
  expect rows_of("Bea", screen) == "Bea 4 29.2% measuring / 29.2% ✓ pid 71 nice 19"
}

fn in_trouble() -> Live {
  var live = Live.new(3)
  live.note_trouble("no luck")
  live
}

test "trouble is shown" {
  expect screen_after(1, "", in_trouble()).contains("workers: no luck")
}

test "hints give the nicenesses to aim for, and then the moves" {
  screen = screen_after(1, "h")
  expect rows_of("Bea", screen).contains("aim 4") and not screen.contains("From the start")
  expect screen_after(1, "hhhh").contains("From the start: +4 one on Bea.")
}

test "hints outlast a restart, but not the level" {
  expect screen_after(1, "h\rr").contains("aim 4")
  expect not screen_after(1, "h{level_1}n").contains("aim")
}

test "the longest hint fits" {
  screen = screen_after(9, "hhhhhh")
  expect screen.count("then") == 4 and not screen.contains("…") and screen.contains("q quit")
}

test "play shows the most stars that the hints allow, and warns if h would cost one" {
  (typed, expected) = each(
    ("", "3 stars. Pressing h would cost one."),
    ("h", "2 stars. Pressing h would cost one."),
    ("hr", "2 stars. Pressing h would cost one."),
    ("hh", "1 star."),
    ("hhhhh", "1 star."),
  )
  expect screen_after(4, typed).contains("Best: not won. You can earn up to {expected}\n")
}

test "a win shows what it earned and, if that's under three, why" {
  (hints, way, expected) = each(
    ("", short_way, "3 stars."),
    ("", long_way, "2 stars: it took 5 moves where par is 4."),
    ("h", short_way, "2 stars: you asked for a hint on this level."),
    ("h", long_way, "2 stars: it took 5 moves where par is 4, and you asked for a hint."),
    ("hh", short_way, "1 star: a hint has shown a move of this level."),
    ("hhhhhh", long_way, "1 star: a hint has shown a move of this level."),
  )
  expect screen_after(9, "{hints}{way}", seed: 3).contains("You earned {expected}\n")
}

test "a level keeps its best stars through a worse replay" {
  expect screen_after(9, "{long_way}r", seed: 3).contains("Best: 2 stars")
  expect not screen_after(9, "{long_way}r", seed: 3).contains("You earned")
  screen = screen_after(9, "{long_way}r{short_way}rhh{short_way}", seed: 3)
  expect screen.contains("You earned 1 star") and screen.contains("Best: 3 stars")
}

test "it says so if the terminal is too small" {
  (size, fits) = each(((80, 24), true), ((79, 24), false), ((80, 23), false))
  var display = Display { state: App.new(1, 9), session: ui.Session.new(size) }
  expect display.render().text().contains("at least 80 by 24") != fits
}

test "a child who's born to a killed parent isn't said to be starting" {
  var live = live_with([Busy { ticks: 100 }, none])
  live.hear(samples.hello(2))
  expect rows_of("Dot", screen_after(4, "{down}\r", live)).contains("never started")
}

test "nor is anyone, if the first worker couldn't be started" {
  var live = Live.new(3)
  live.note_failed_launch("a worker didn't start")
  expect screen_after(1, "", live).count("never started") == 2
}

test "the list has each level's best stars, and the seed's total" {
  lines = screen_after(1, "{level_1}n{keys.level_2}l").lines().map(line => copy line)
  expect lines[0].ends_with("Total: 6 stars")
  expect lines[2..12].join("\n") == """
       Level 1  3 stars
     ▸ Level 2  3 stars
       Level 3  not won
       Level 4  not won
       Level 5  not won
       Level 6  not won
       Level 7  not won
       Level 8  not won
       Level 9  not won

    """
}

test "the selection goes round the ends of the list, and Enter opens any level afresh" {
  expect screen_after(1, "l{up}\r") == screen_after(9, "")
  expect screen_after(12, "l{down}\r") == screen_after(1, "")
  expect screen_after(4, "{down}\rl\r") == screen_after(4, "")
}

test "hints show again on coming back to their level" {
  expect screen_after(4, "hhl{down}\rl{up}\r") == screen_after(4, "hh")
}

test "other keys do nothing in the list, and l returns to the attempt as it was" {
  played = each(level_4_first_move, keys.level_4)
  others = "hrnu {right}\t\x1b[H\x1b[F\x1b[5~\x1b[6~"
  expect screen_after(4, "{played}l{others}") == screen_after(4, "{played}l")
  expect screen_after(4, "{played}l{down}{others}l") == screen_after(4, played)
}

test "a long list scrolls, and keeps the selection and the total in view" {
  numbers = List.filled_by(40, i => LevelNumber(i + 1)) + [4294967295]
  var opened = Progress.new()
  for number in numbers { opened.raise(LevelId { seed: 1, number }) }
  opened.raise(LevelId { seed: 2, number: 41 }, stars: 3)
  var display = Display { state: App.new(1, 4294967295, opened) }
  _ = display.press("l")
  for number in numbers {
    screen = display.press(down)
    expect screen.contains("▸ Level {number} ") and screen.count("not won") == 21
    expect screen.contains("Total: 0 stars") and screen.contains("q quit")
  }
}

test "everything fits at once, with the longest numbers, every hint and both warnings" {
  var display = Display {
    state: App.new(u32.max_value(), 4294967295),
    live: in_trouble(),
    save_failure: "after-you/progress.json can't be understood",
  }

  screen = display.press("hhhhhh")
  expect screen.count("aim") == 7 and screen.count("then") == 4 and not screen.contains("…")
  for part in ["5 moves left", "being saved: after-you/", "up to 1 star", "no luck", "q quit"] {
    expect screen.contains(part)
  }
}
