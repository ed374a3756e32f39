# After You, Please

This is a puzzle game for the Linux terminal, and it's played on real busy processes.

Linux shares a processor out by *niceness*, a number that says how polite a process is. The higher it
is, the less time the process gets. An ordinary user can raise a niceness, but usually can't lower it
again, and the game is built on that oddity. Each level starts a family of workers that compete for one
processor. You have to bring each worker to a target share of it, only by making some of them more polite.

## Your first game
You need Linux and a terminal of at least 80 by 24, but no special rights. The game keeps one processor
busy while it runs. Build it, and open the first level:

    stet build
    tmp/main --seed 1 --level 1

Ada and her child Bea each get half of the processor. Their targets are 70.8% and 29.2%, so Bea has to
give way. Press ↓ to choose Bea, and → to choose the card "+4 one". The top of the screen then looks like
this, though your pids and live figures will differ:

```
After You, Please  Level 1  seed 1                          par 1  1 move left

  Worker          Nice    Predicted over target          Live, from /proc
  Ada              0      ▄▄▄▄▄▄▄▄▄       50.0% → 70.8%  ▄▄▄▄▄▄▄▄▄       50.0%
  │                       ▀▀▀▀▀▀▀▀▀▀▀▀▘   70.8%          pid 20890  nice 0
▸ └ Bea            0 → 4  ▄▄▄▄▄▄▄▄▄       50.0% → 29.2%  ▄▄▄▄▄▄▄▄▄       50.0%
                          ▀▀▀▀▀▘          29.2%          pid 20892  nice 0

  Cards [+1 one] [+4 one]
  Best: not won. You can earn up to 3 stars. Pressing h would cost one.
These workers share one processor. Play a card to make one more polite, so
that each share meets its target.
```

Each worker has three bars. The upper one on the left is the share that its niceness predicts, and the one
under it is its target. The one on the right is what the real process is getting. The arrows show what
the selected move would do, and here it would meet both targets. Press Enter to play it:

```
After You, Please  Level 1  seed 1                         par 1  0 moves left

  Worker          Nice    Predicted over target          Live, from /proc
  Ada              0      ▄▄▄▄▄▄▄▄▄▄▄▄▖   70.8%          ▄▄▄▄▄▄▄▄▄▄▄▄▖   70.7%
  │                       ▀▀▀▀▀▀▀▀▀▀▀▀▘   70.8% ✓        pid 20890  nice 0
  └ Bea            4      ▄▄▄▄▄▖          29.2%          ▄▄▄▄▄▖          29.3%
                          ▀▀▀▀▀▘          29.2% ✓        pid 20892  nice 4

  Cards [+1 one] ········
  Best: 3 stars.
Solved! Everyone has their share. How very kind.
You earned 3 stars.
```

You've won, and the live bars catch up in about a second. Press n for the next level, or q to quit.

## How to play
You have a few cards and a limited number of moves, and each card can be played once. A "one" card raises
the niceness of the worker that you choose, and a "branch" card raises that of its descendants too. No
card lowers it. From level 4, children are born between moves, with the niceness that their parent has at
that moment, so the order of your moves matters.

You win when everyone is born, and every predicted share is within half a percentage point of its target.
The live bars have no say in that, so other programs can't spoil a win.

| Key | What it does |
|-|-|
| ↑ ↓ | These choose a worker. |
| ← → | These choose a card. |
| Enter | This plays the card on the worker. |
| u | This takes back the last move and selects it, at no cost in moves or stars. |
| h | This gives a hint: first the nicenesses to aim for, and then the solution, a move at a time. |
| r | This restarts the level, with new workers. |
| n | After a win, this goes to the next level. |
| l | This opens or closes the list of levels, where ↑ ↓ choose one and Enter opens it. |
| q | This quits, and prints the options that carry on from here. |

A real worker can't become less polite again, so u replaces all the workers, and takes the new ones
through the moves that remain.

### Stars
A level's *par* is the fewest moves that can win it. A win earns three stars if it took par moves and you
never asked for a hint on that level, one if a hint has shown one of its moves, and otherwise two. Hints
stay with their level for good, and so do its best stars. The hinted solution may be longer than par.

### Carrying on
A *seed* is a number that decides what the levels are, so a friend with your seed gets your puzzles. Your
stars, your hints and your place are saved as you play.

    tmp/main                        # Carry on, or start a random seed the first time.
    tmp/main --new                  # Start a random seed that you haven't played.
    tmp/main --seed 7 --level 4     # Open just this level.

Without `--seed`, the game takes the seed that was last opened. Without `--level`, it takes that seed's
first unwon level, starting from the one last opened.

## What's proved
The compiler proves each rule in this section for every input. They are rules about what the game works
out and what it asks Linux to do. They don't cover the keys, the screen, the real processes or the disk.

### Moves
- No move lowers a niceness. A card adds its steps to just the chosen worker, or to that worker and its
  descendants, and niceness stops at 19. A newborn gets its parent's niceness.
- Playing a move plays the selected card on the selected worker. Choosing either, or asking for a hint,
  plays nothing.
- No card is played twice, the move limit is never passed, and a refused move changes nothing.
- An undo takes back just the last move, even after a win or a loss, and selects its card and worker.
  The position is then as if you had made only the moves that remain, and you keep your stars and hints.
  With nothing played, it changes nothing.
- Playing straight after an undo gives the position that you had before it.
- Restarting gives the same level with nothing played.
- Only an undo, a restart or opening a level takes a move back, and each of them asks for new workers.
- Asking for the next level does nothing before a win. Asking for a hint does nothing once the level is
  won or out of moves.

### Levels
- Every level starts with everyone at 0, and has one target for each worker and a card for each move.
  Each child is born after just the move that the level says, to a parent who's alive by then. No two
  are born after the same move.
- A level is won exactly when everyone is born and each predicted share, to the nearest tenth of a
  percent, is within half a point of its target. That depends only on the level, your moves and the
  weight table. src/rulebook.stet says what counts as a win.
- Every level that's offered can be won within its move limit. This is checked each time that a level is
  made, by playing its solution, and one that fails is drawn again. It's proved that no level skips the
  check, and that the check passes exactly when every move is allowed and the level is then won.
- Par is exact: some line of play wins in that many moves, and none wins in fewer.

### Stars and progress
- A win's stars follow the rule above, from just its moves, the par and the number of hints that the game
  knows of on that level. They can only raise the level's best.
- Nothing that you do in a game loses or lowers a star or a hint. Taking in another game's progress
  keeps the best stars and the most hints of the two, and doesn't change what a win has already earned.
- What a save works out to write has every level, star and hint that was read from the file, and this
  game's too. Its JSON reads back the same, and nothing else in the game writes files.
- Whenever the loop of play returns, the game tries one more save. Unless it then has a reason why not,
  it has saved every star and hint that it knows of.
- A save always leaves a level last opened for the seed that it's given. If it has no opening to record,
  it changes no place that's saved, and only adds the level that it's given if that seed has none.
- The list has its levels in order: 1 to 9, and any others of that seed in your progress.
- The search for a level to carry on with stops at the first unwon one, and the search for a new seed
  stops at one that isn't in your progress.

### Workers
- The game's orders to its workers, if carried out in sequence, start each one from its parent and leave
  it with the niceness that it has in the game.
- A running worker only ever sets a niceness above the one that it has just read for itself.
- A family's first worker is started at niceness 0, on the last processor that the game may then use.
  A child is given no niceness or processor of its own, so that it inherits both.
- Play doesn't begin if the scheduling policy was found to be anything but normal or batch.
- A bar's length is in proportion to its share, rounded up to half a cell, and stops at the end of the
  scale.

## What's only tested
Nothing in this section is proved. Tests try it on chosen and generated cases, either on a simulated
machine or, in the scripts in test/, on the built program and its real processes.

### Moves and levels
- The keys do what the table says, the screen shows what the game has worked out, and the selected move
  is always one that's allowed.
- The generator finds a level in the end. That level isn't won before the first move, and its solution
  also reaches the targets in a separate model.
- All 20 weights are Linux's, both as recorded and as the running kernel reports them for a real worker.

### Stars and progress
- Pressing h counts as a hint, and each hint shows what it should.
- A win or a hint is saved by the time that it shows, and another game's hints are read before a win is
  scored. A simulation runs three games at once through kills, disk failures and a power cut. A script
  kills the real game, and plays two at once.
- A save reads the whole file, writes what it has worked out, and is given the level that's in play.
- A start takes the seed and level that "Carrying on" describes.
- The loop of play returns at q, Ctrl-C, a signal or a closed terminal, so a win outlasts an older copy
  of the file or a deleted one. It also returns at a signal if the terminal stopped taking output in the
  middle of play. If the last save fails, the reason is printed.
- Progress that can't be used is left untouched, and a game that's stuck in a save holds another up for
  under two seconds. A run that doesn't reach play writes nothing.
- A relative `XDG_STATE_HOME` or `HOME` is ignored, and the after-you folder can be a link.

### Workers
- The real processes follow the game after every move. They have its parents and nicenesses, they share
  one processor, and there are no others. Their live shares come within two points of the predicted
  ones, even under outside load.
- Restarting, undoing or going on to the next level replaces every real worker. After an undo, the new
  ones have the game's parents, nicenesses and shares.
- The game reads /proc correctly, and works out the live shares from it.
- The board tells a dead worker from a slow one. A script kills each of seven workers at birth, and holds
  a newborn stopped for five seconds. It doesn't time how soon a death shows.
- The workers rest after Ctrl-Z, and work again after `fg`.
- No worker is left after q, Ctrl-C, SIGTERM, SIGHUP, SIGKILL or a closed terminal, or if the game is
  killed while it's suspended.

### Starting and ending
- The game finds out its scheduling policy, and does start under the normal and batch ones.
- It plays without special rights. A script drops root's with `setpriv`, where it can.
- It never turns on the terminal's mouse reports.
- The shell gets its screen and cursor back after SIGTERM, SIGINT or SIGHUP, even if the game was
  suspended.

Any level should open within a second on a quiet machine, but that was only timed by hand. Over 600 seeds,
the largest kind of level took at most 0.12 s to make, with its par.

To run the proofs and the tests, use `stet prove` and `stet test --scripts`. The scripts skip themselves
if they're started at a niceness above 0. So do test/run.stet, test/progress.stet and test/losses.stet
under a policy that the game refuses, and test/kernel.stet if the kernel doesn't show weights in
/proc/PID/sched. The real policies are tried where `chrt` can set them, and a niceness that's raised from
outside is tried where there's `renice`.

## Fine print
NOTES.md has the rules that must always hold, and some smaller ones that aren't given here.

### Niceness and scheduling policies
The game refuses to start at a niceness above 0. It also has to start under the normal or batch scheduling
policy, since the others ignore niceness, so it refuses `chrt --idle`, `--rr` and `--fifo`. Only the start
is checked. If the policy of the game or a worker is changed later, or can't be found out, the live bars
may not follow your moves, and nothing says why. Under `chrt --deadline` without `-R`, Linux allows the
game no threads, so it exits with 102 before it can check.

`top` lists the busy workers as "exe". `top -c` shows them as `after-you --worker N`.

### Where progress is kept
Progress is kept in after-you/progress.json, under `$XDG_STATE_HOME` or else `$HOME/.local/state`. A
variable that isn't an absolute path counts as not set, and with neither, nothing is saved. The file
can't be a link out of its folder, but the after-you folder can be a link.

If the file can't be read, understood or written, it's left untouched, and the screen says "Progress isn't
being saved", with the reason. The game keeps trying, so to start afresh from a damaged file, move it
away. While the file can't be read, the game may not know of earlier hints, so a win may earn too many
stars.

### Sharing and syncing the file
Several games can share the file at once. A game that gets a stop signal in the middle of a save keeps the
others from saving until it's resumed or killed. The Ctrl-Z key never does that.

If a game saves and finds no level last opened for its seed, as when the file has been deleted, its
current level counts as opened then. Otherwise what's saved stands, so putting back an older copy may
bring back an older place to carry on from.

### The last save
When play ends, the game saves once more, adding every star and hint that it knows of to what's there.
So progress can only be wiped while no game is running. If that save fails, the game prints "after-you:
progress wasn't saved", with the reason, on standard error. That line waits until the shell has its
screen back, so it's lost if the terminal has stopped taking output for good.

The last save has two limits:
- There's none after SIGKILL, a crash, or a signal that reports one, such as SIGSEGV or SIGABRT.
- If the terminal stops taking output just as you press q, Ctrl-C, Ctrl-L or Ctrl-Z, the save waits for
  the terminal to resume or close. SIGTERM then ends the game without it, and SIGUSR1 may not end the
  game at all.
