# Reviews

## 2027-01-08, at 5b358f1
One small bug. I found none in the rules of play, undo, par or the real workers, and no saved star or
hint was lost.

### Bug: the last seed and level are forgotten if a damaged file is moved away during play
1. With no saved progress, start `--seed 1 --level 1`, play +4 one on Bea, and press n.
2. From another terminal, cut progress.json short (`truncate -s 20`). Press h, and the screen says that
   progress isn't being saved.
3. Move the file away, as README.md advises. The warning goes within two seconds.
4. Press q, and start the game with no options.

It should open level 2 of seed 1. README.md says that it takes the seed that was last opened, and NOTES.md
that it "saves all of this run's progress once it can".

It opened level 1 of a random seed, with no warning. The new file had seed 1's three stars and its hint,
but `"last_opened":[]`, so the player has to remember the seed to get back to them.

### For the owner to decide
I saw each of these, and each may be deliberate.
- **Hints don't count while the file can't be read.** Press h twice at `--seed 1 --level 1`, and quit. As
  an ordinary user, `chmod 0` the file, start again and win. That earns three stars and not one, under the
  warning that progress isn't being saved. Once the file is readable, the three are saved for good,
  beside the two hints.
- **Quitting doesn't say that progress was lost.** With an empty progress.json, win and press q. The red
  warning goes with the screen, and the game prints only "To carry on, …" and exits with 0.
- **progress.json can't be a link to another folder,** as some tools for syncing make it. The game starts
  a random seed and says "access is denied", though the user may read and write the file. On quitting, it
  tells the player to edit package.stet. Linking the whole after-you folder works. A `..` after a folder
  that doesn't exist in `$XDG_STATE_HOME` is denied in the same way.
- **A relative `$XDG_STATE_HOME` is used as it is,** so each working folder gets its own progress, with no
  warning. The XDG convention is to ignore a relative one.
- **Once an ordinary user's game is reniced, u costs them the workers** (a gap in NOTES.md). Moves still
  reach the workers until then. After u, all are "never started", and the reason, "access is denied",
  doesn't mention niceness or say to start the game again.
- **A policy that's changed during play isn't noticed** (a gap in README.md). Give the running game the
  idle policy at `--seed 1 --level 1`, press r and win. The live bars stay at 50.0% each, beside 70.8% and
  29.2% predicted, and nothing says why.

### What I tried
All of it was on the built program, in a real terminal.
- 54 random seeds, six at each of levels 1 to 9, half of them without special rights. After each of 648
  random moves and presses of u, the screen and the real parents and nicenesses matched a separate model.
  So did each par, and the model's shortest win then earned three stars.
- A win with n, u, r, l, q, Ctrl-C or Ctrl-Z typed straight after it; 200 presses of r at once; the
  highest seed and level; and terminals from 1 by 1 to 500 by 200.
- Ctrl-Z while an undo's workers were starting, `bg`, starting with `&`, and stop signals from outside.
  Killing the game, the workers' keeper or a parent while a worker was stopped.
- 20 busy loops on the workers' processor, the program's file replaced during play, ignored and blocked
  signals, and low limits on files and processes.
- Progress that was empty, cut short, doubled, read-only, linked, saved by root, from a later version or
  100,000 levels long. Eight games saving at once, and a hint in one game before a win in another.
