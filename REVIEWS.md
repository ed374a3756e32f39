# Reviews

## 2027-01-08, at 5b358f1
One small bug. I found none in the rules of play, undo, par or the real workers, and no saved star or
hint was lost.

### Bug: the last seed and level are forgotten if a damaged file is moved away during play
1. With no saved progress, start `--seed 1 --level 1`, play +4 one on Bea, and press n.
2. From another terminal, cut progress.json short (`truncate -s 20`). Press h, and the screen says that
   progress isn't being saved.
3. Move the file away, as README.md advises. The warning goes within two seconds.
4. Press q, and start the game with no options.

It should open level 2 of seed 1. README.md says that it takes the seed that was last opened, and NOTES.md
that it "saves all of this run's progress once it can".

It opened level 1 of a random seed, with no warning. The new file had seed 1's three stars and its hint,
but `"last_opened":[]`, so the player has to remember the seed to get back to them.

### For the owner to decide
I saw each of these, and each may be deliberate.
- **Hints don't count while the file can't be read.** Press h twice at `--seed 1 --level 1`, and quit. As
  an ordinary user, `chmod 0` the file, start again and win. That earns three stars and not one, under the
  warning that progress isn't being saved. Once the file is readable, the three are saved for good,
  beside the two hints.
- **Quitting doesn't say that progress was lost.** With an empty progress.json, win and press q. The red
  warning goes with the screen, and the game prints only "To carry on, …" and exits with 0.
- **progress.json can't be a link to another folder,** as some tools for syncing make it. The game starts
  a random seed and says "access is denied", though the user may read and write the file. On quitting, it
  tells the player to edit package.stet. Linking the whole after-you folder works. A `..` after a folder
  that doesn't exist in `$XDG_STATE_HOME` is denied in the same way.
- **A relative `$XDG_STATE_HOME` is used as it is,** so each working folder gets its own progress, with no
  warning. The XDG convention is to ignore a relative one.
- **Once an ordinary user's game is reniced, u costs them the workers** (a gap in NOTES.md). Moves still
  reach the workers until then. After u, all are "never started", and the reason, "access is denied",
  doesn't mention niceness or say to start the game again.
- **A policy that's changed during play isn't noticed** (a gap in README.md). Give the running game the
  idle policy at `--seed 1 --level 1`, press r and win. The live bars stay at 50.0% each, beside 70.8% and
  29.2% predicted, and nothing says why.

### What I tried
All of it was on the built program, in a real terminal.
- 54 random seeds, six at each of levels 1 to 9, half of them without special rights. After each of 648
  random moves and presses of u, the screen and the real parents and nicenesses matched a separate model.
  So did each par, and the model's shortest win then earned three stars.
- A win with n, u, r, l, q, Ctrl-C or Ctrl-Z typed straight after it; 200 presses of r at once; the
  highest seed and level; and terminals from 1 by 1 to 500 by 200.
- Ctrl-Z while an undo's workers were starting, `bg`, starting with `&`, and stop signals from outside.
  Killing the game, the workers' keeper or a parent while a worker was stopped.
- 20 busy loops on the workers' processor, the program's file replaced during play, ignored and blocked
  signals, and low limits on files and processes.
- Progress that was empty, cut short, doubled, read-only, linked, saved by root, from a later version or
  100,000 levels long. Eight games saving at once, and a hint in one game before a win in another.

## 2027-01-08, a second look, at d0c2e65
No new bug. The one above is still there, and it needs no damaged file and no warning: start
`--seed 1 --level 1`, delete progress.json, win and quit. The stars are saved, but a plain start takes a
random seed. Removing or renaming the after-you folder also leaves `"last_opened":[]`.

### For the owner to decide
- **A win is lost without warning if the file is changed between the win and quitting.** Win
  `--seed 1 --level 1`, and put back an older progress.json, as a tool for syncing might, or delete it.
  Three seconds later the screen still says "Best: 3 stars", with no warning. Press q and start that level
  again, and it's "not won". Pressing l before q saves the stars again, but quitting alone doesn't.
- **A game that's stopped in the middle of a save costs another its stars** (a gap in README.md). Send
  SIGSTOP to one game while it saves, which took five tries with l pressed over and over. Win in a second
  game, and quit it. It shows the red warning until then, but resuming the first doesn't bring the win back.
- **The game takes the mouse, and does nothing with it.** It turns on mouse reports, so in most terminals
  a plain drag won't select the seed or a pid for copying.
- **Two refusals don't say what's wrong.** With standard input from a pipe or /dev/null, it says "can't use
  the terminal: the path or the operation is invalid". Under `chrt --deadline` (a gap in README.md), it
  blames the limit on processes and threads.

### What I tried
All but the last point was on the built program, in a pseudo-terminal.
- Every hint on 72 random seeds, at levels 1 to 12. Playing the moves shown always won, reached the
  nicenesses to aim for, and saved one star. On eight of them par was shorter than the hints.
- 34 inputs that should do nothing, and did nothing: Ctrl and Alt with the game's letters, function keys,
  pasted text, the mouse, a terminal's replies and bad UTF-8. Arrows that arrive in pieces work.
- Nicenesses up to 12 on 14 seeds at level 9, and on one seed under the batch policy, at a negative
  niceness and with a single processor. After u, the live bars were back in about a second, and then came
  within a point of the prediction.
- Six signals sent to the first worker and to a parent, and a parent reniced from outside before a birth.
  Ctrl-Z under a wrapper script, with a resize, and with no job control. SIGTERM while nobody reads the
  terminal ends the game and its workers, though only after 12 seconds.
- Five minutes left idle, and five with 2,215 undos. Neither piled up memory, open files, threads or zombies.
- HOME and XDG_STATE_HOME empty, linked, not UTF-8 or full of punctuation. A working folder that's deleted
  or unreadable, closed standard streams, odd umasks, a limit on file size, and odd ways to write options.
- Progress with a level or a key twice, numbers out of range, deep nesting or a byte-order mark, and a link
  within its folder. Its folder swapped during play. 60 kills while saving, with the file whole after each.
- Making 126,000 levels with their pars, through a caller of my own. The slowest took a quarter of a second.
