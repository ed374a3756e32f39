# After You, Please

A puzzle game played on real busy processes, where players reach target processor shares using moves
that can only make processes more polite.

Each level starts a family of workers that compete for one processor. You have a few cards and a
limited number of moves. A card raises the niceness of one worker, or of a whole branch, and no card
lowers it. From level 4, children are born between moves, with the niceness that their parent has at
that moment. Bring every predicted share within half a point of its target to win.

```
  Worker          Nice    Predicted over target          Live, from /proc
  Ada              0      ▄▄▄▄▄▄▄▄▄▄▄     30.5% → 34.4%  ▄▄▄▄▄▄▄▄▄▄▄     30.9%
  │                       ▀▀▀▀▀▀▀▀▀▀▀▀▀▘  37.3%          pid 19761  nice 0
▸ ├ Bea            2 → 6  ▄▄▄▄▄▄▄         19.5% → 9.1%   ▄▄▄▄▄▄▄         19.3%
  │ │                     ▀▀▀▀▀▘          15.4%          pid 19763  nice 2
```

The arrows show what the selected move would do.

## Playing
It needs Linux and a terminal of 80 by 24, and no special rights. It keeps one processor busy.

    stet build                      # writes tmp/main
    tmp/main                        # carry on, or start a random seed the first time
    tmp/main --new                  # a random seed that you haven't played
    tmp/main --seed 1 --level 4     # the level above

| Key | What it does |
|-|-|
| ↑ ↓ | choose a worker |
| ← → | choose a card |
| Enter | play the card on the worker |
| u | take back the last move and select it, at no cost in moves or stars |
| h | give a hint: first the nicenesses to aim for, and then the solution, a move at a time |
| r | restart the level, with new workers |
| n | go to the next level, after a win |
| l | open or close the list of levels, where ↑ ↓ choose one and Enter opens it |
| q | quit, and print the options that carry on from here |

A real worker can't become less polite again, so u replaces all the workers, and takes the new ones
through the moves that remain. Their live bars are back in about a second.

It has to start under the normal or batch scheduling policy, since the others ignore niceness. So it
refuses to start under `chrt --idle`, `--rr` or `--fifo`. Only the start is checked: if the policy of
the game or a worker is changed later, or can't be found out, the live bars may not follow your moves,
and nothing says why. Under `chrt --deadline` without `-R`, Linux allows it no threads, so it exits with
102 before it can check.

`top` lists the busy workers as "exe". `top -c` shows them as `after-you --worker N`.

## Stars and progress
A level's par is the fewest moves that can win it. A win earns three stars if it took par moves and you
never asked for a hint on that level, one if a hint has shown one of its moves, and otherwise two. Hints
stay with their level for good, and so do its best stars. The hinted solution may be longer than par.

Without `--seed`, the game takes the seed that was last opened. Without `--level`, it takes that seed's
first unwon level, starting from the one last opened. If a game saves and finds no such level for its
seed, as when the file has been deleted, its current level counts as opened then. Otherwise what's saved
stands, so putting back an older copy may bring back an older place to carry on from.

Progress is kept in after-you/progress.json, under `$XDG_STATE_HOME` or else `$HOME/.local/state`. A
variable that isn't an absolute path counts as not set, and with neither, nothing is saved. The file
can't be a link out of its folder, but the after-you folder can be a link.

Several games can share the file at once. If it can't be read, understood or written, it's left
untouched, and the screen says "Progress isn't being saved", with the reason. The game keeps trying, so
to start afresh from a damaged file, move it away. A game that gets a stop signal in the middle of a save
keeps the others from saving until it's resumed or killed. The Ctrl-Z key never does that.

When play ends, the game saves once more, adding every star and hint that it knows of to what's there.
So progress can only be wiped while no game is running. If that save fails, it prints "after-you:
progress wasn't saved", with the reason, on standard error. That line waits until the shell has its
screen back, so it's lost if the terminal has stopped taking output for good. There's no last save after
SIGKILL or a crash, or a signal that reports one, such as SIGSEGV or SIGABRT. If the terminal stops taking
output just as q, Ctrl-C, Ctrl-L or Ctrl-Z is pressed, the last save waits for it to resume or close, and
SIGTERM then ends the game without it.

## What's proved
These rules are proved of what the game works out. The keys, the screen, the real processes and the disk
are only tested, unless a rule says otherwise.

Moves:
- No move lowers a niceness. A card adds its steps to just the chosen worker, or to that worker and its
  descendants, and niceness stops at 19. A newborn gets its parent's niceness.
- Playing a move plays the selected card on the selected worker. Choosing either, or asking for a hint,
  plays nothing. That the selected move is always allowed is only tested.
- No card is played twice, the move limit is never passed, and a refused move changes nothing.
- An undo takes back just the last move, even after a win or a loss, and selects its card and worker.
  The position is then as if you had made only the moves that remain, and you keep your stars and hints.
  With nothing played, it changes nothing.
- Playing straight after an undo gives the position that you had before it.
- Restarting gives the same level with nothing played.
- Only an undo, a restart or opening a level takes a move back, and each of them asks for new workers.

Levels:
- Every level starts with everyone at 0, and has one target for each worker and a card for each move.
  Each child is born after just the move that the level says, to a parent who's alive by then. No two
  are born after the same move.
- A level is won exactly when everyone is born and each predicted share, to the nearest tenth of a
  percent, is within half a point of its target. That depends only on the level, your moves and the
  weight table.
- Every level that's offered can be won within its move limit, thanks to the check below.
  src/rulebook.stet says what counts as a win.
- Par is exact: some line of play wins in that many moves, and none wins in fewer.

Stars and progress:
- A win's stars follow the rule above, from just its moves, the par and the number of hints that the game
  knows of on that level. They can only raise the level's best. That h is counted, and what each hint
  shows, is only tested. While saved progress can't be read, the game may not know of earlier hints, so
  a win may earn too many stars.
- Nothing that you do in a game loses or lowers a star or a hint. Taking in another game's progress
  keeps the best stars and the most hints of the two, and doesn't change what a win has already earned.
- A save keeps every level, star and hint that was read from the file, and adds this game's. Its JSON
  reads back the same, and nothing else in the game writes files. That the whole file is read, and that
  a damaged one is left alone, is only tested.
- Whenever the loop of play returns, the game tries one more save. Unless it has a reason why not, every
  star and hint that it knows of is then saved. That each ending makes the loop return, and that the
  reason is printed, is only tested.
- A save always leaves a level last opened for the seed that it's given. If it has no opening to record,
  it changes no place that's saved, and only adds the level that it's given if that seed has none. That
  this is the level in play is only tested.
- The list has its levels in order: 1 to 9, and any others of that seed in your progress.
- The search for a level to carry on with stops at the first unwon one, and the search for a new seed
  stops at one that isn't in your progress. When each search is used, and where it starts, is only tested.

Workers:
- The game's orders to its workers, if carried out in sequence, start each one from its parent and leave
  it with the niceness that it has in the game.
- A running worker only ever sets a niceness above the one that it has just read for itself.
- A family's first worker is started at niceness 0, on the last processor that the game may then use.
  A child is given no niceness or processor of its own, so that it inherits both.
- Play doesn't begin if the scheduling policy was found to be anything but normal or batch. Finding it
  out, and that the game does start under those two, is only tested.
- A bar's length is in proportion to its share, rounded up to half a cell, and stops at the end of the
  scale.

## What's checked at run time
Each level's solution is played through the game's rules before the level is offered, and a level that
fails is drawn again. It's proved that no level skips this check, and that it says yes exactly when
every move is allowed and the level is then won.

## What's only tested
- That the generator finds a level in the end, that the level isn't won before the first move, and that
  its solution also reaches the targets in a separate model.
- That all 20 weights are Linux's, both as recorded and as the running kernel reports them for a real
  worker.
- That the real processes follow the game after every move: their parents, nicenesses and single
  processor, and that there are no others. Their live shares come within two points of the table's
  under outside load.
- That restarting, undoing or going on to the next level replaces every real worker, and that after an
  undo the new ones have the game's parents, nicenesses and shares.
- That the workers rest after Ctrl-Z, and work again after `fg`.
- That the board tells a dead worker from a slow one. The script kills each of seven workers at birth,
  and holds a newborn stopped for five seconds. It doesn't time how soon a death shows.
- That none is left after q, Ctrl-C, SIGTERM, SIGKILL or a closed terminal, or if the game is killed
  while it's suspended.
- That the shell gets its screen and cursor back after SIGTERM, SIGINT or SIGHUP, even if the game was
  suspended.
- That it plays without special rights. The script drops root's with `setpriv`, where it can.
- That a win or a hint is saved by the time that it shows, and that another game's hints are read before
  a win is scored. A simulation runs three games at once through kills, disk failures and a power cut,
  and the script kills the real game, and plays two at once.
- That a win outlasts an older copy or a deleted file after q, Ctrl-C, a signal or a closed terminal, and
  after a signal that comes when the terminal has stopped taking output in the middle of play.
- That a relative `XDG_STATE_HOME` or `HOME` is ignored, and that mouse reports are never turned on.
- That progress which can't be used is left untouched, that a game stuck in a save holds another up for
  under two seconds, and that a run which doesn't reach play writes nothing.
- The screen, the keys, the reading of /proc, and the live shares that are worked out from it.

That a level opens within a second was only timed by hand. Over 600 seeds, the largest kind of level took
at most 0.12 s to make, with its par.

The scripts in test/ run the real processes. They skip themselves if they're started at a niceness above
0. So do test/run.stet, test/progress.stet and test/losses.stet under a policy that the game refuses, and
test/kernel.stet if the kernel doesn't show weights in /proc/PID/sched. The real policies are tried where
`chrt` can set them.
