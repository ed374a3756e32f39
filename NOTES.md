# Notes

## Open questions about the spec
- Rule 14 is meant to hold for every ending but SIGKILL. It doesn't for a crash, or for a signal that
  reports one, such as SIGSEGV or SIGABRT, since Stet lets no program catch those. Is that acceptable?

## Rules that must always hold
1. No move ever lowers a worker's niceness, in the game or in the real process, even for root.
2. A move changes just the worker or the branch that I chose, and a new child starts with the
   niceness that its parent has at that moment.
3. Every level can be won within its move limit.
4. Whether I win depends only on my moves and the weight table, never on what else the machine does.
5. Restarting replaces all the workers, and none outlives the game, however it ends.
6. The live bars show what real processes get, and those all compete for one processor.
7. The game never starts under a policy in which my moves can't change the real shares.
8. What the board says of a worker's process comes true: one that's dead isn't "starting" for good, and
   one that's alive is never called gone.
9. Par is exact: some line of play wins in that many moves, and none wins in fewer.
10. Saved stars and hints are never lost or lowered, whether by a worse replay, another game, or a kill
    at any moment. No save touches progress that can't be understood.
11. A win's stars depend only on its moves and that level's hints. Hints that can't be read don't count
    against it, so while saved progress can't be read, a win may earn too many stars.
12. After u, play goes on just as if I had made only the moves that remain.
13. u followed by Enter gives the position that I had before pressing u.
14. However play ends, short of SIGKILL, every star and hint that the game knew of is saved, or it says
    that progress wasn't.
15. The folder that I start in makes no difference to my progress.

## Other rules
- The game refuses to start above niceness 0. If an ordinary user's game is reniced later, play goes on,
  but after a restart, an undo or a new level it has no workers, and says so.
- Under any scheduling policy but normal and batch, the game says so on standard error and exits with
  1, without starting a worker or touching the screen. `--help`, a bad option and a niceness above 0
  are answered first. If the policy can't be found out, the game starts.
- Every worker who's there at the start of a level has niceness 0.
- The level decides when a child is born, and announces it, as in "after move 2". A birth isn't a move.
- A target is reached within half a percentage point.
- A level can't be won until all of its children are born. Until then, predicted shares are those of
  the living workers, while targets are for the whole family.
- A level ends as soon as it's won, even with moves left. The known solution may not be the only one,
  or the shortest.
- u takes back the last move of this try, even once it's won or out of moves, and selects that move's
  card and worker. It goes as far as the start of the try, costs no star, and does nothing in the list.
  The line of keys has "u undo" just when it would do something, and "Out of moves" offers it.
- A real niceness can't be lowered, so an undo replaces all the workers, as a restart does, and the new
  ones go through the moves that remain. If there's nothing to take back, the workers stay.
- An undo takes back no star and no hint. A win that's taken back and made again is scored afresh.
- Levels grow until the ninth, which has 7 workers and 5 moves, and then go on at that size. After
  level 4294967295 comes level 1.
- Any level opens within a second on a quiet machine.
- A win earns three stars if it took par moves and no hint was ever asked for on that level, one if a
  hint has ever shown one of its moves, and otherwise two. Each level keeps its best.
- Hints belong to their seed and level for good. They always describe the known solution from the first
  move, even if par is lower.
- A live share is a worker's part of what the whole family got, over at most the last 4 seconds.
  Measuring starts afresh when a niceness changes, or a worker comes or goes.
- All bars are on one scale, which ends at the first multiple of 10% that holds every predicted share
  and target. A live bar that's longer is cut off there.
- The workers run on the last processor that the game is allowed to use when the first of them starts.
- A restart or an undo kills the old workers, but waits only a second or two for them. Under very heavy
  load, a polite one may not get the processor to exit until after the new ones have started.
- Only the Ctrl-Z key rests the workers. A stop signal from outside stops just the process that it's
  sent to.
- If someone else kills a worker, its branch goes with it and is shown as gone. If someone else raises
  its niceness, the game doesn't lower it again. Neither affects winning, and a restart or an undo mends
  both.
- A worker is "starting" until it says hello, however long that takes. One who's killed before then is
  "never started", within two seconds on a quiet machine, and those outside its branch carry on.
- The game waits, and takes no keys, until the first worker's program is loaded. If that isn't done in
  30 seconds, it launches another in its place.
- While a started worker's entry in /proc can't be read, it's "measuring", and the reason is shown.
- A child who's born into a killed branch is shown as "never started". So is everyone, with the reason,
  if the first worker can't be started. The level can still be played.
- The list has levels 1 to 9 and any later one that I've opened. None is locked. The workers keep working
  while it's open, and Enter replaces them, even on the current level.
- Without `--seed`, the game takes the seed that any game opened last. Without `--level`, it takes that
  seed's first unwon level from the one last opened. A hint, a win, an undo, a restart or quitting opens
  nothing. But if a game saves, and what's saved doesn't say which level of its seed was last opened,
  its current level counts as opened then.
- A win, a hint or an opened level is saved by the time that the screen shows it. A run that doesn't
  reach play writes nothing.
- A game takes in the others' progress when it opens a level or the list, after a hint, and before it
  scores a win. So h asks for one more hint than my screen shows, not one more than another game has.
- Progress that can't be read, understood or written is left untouched, and the screen says why. The
  game tries again every second, and saves all of this run's progress once it can. A level that's saved
  late counts as opened then.
- If the last save fails, the game says so before "To carry on", even if it had nothing new to save.
- Any signal that would kill the game and can be caught ends play as SIGTERM does, and the game then
  exits by it. SIGTERM, SIGINT, SIGHUP and SIGQUIT do nothing if they were ignored when it started, but
  the rarer ones, such as SIGUSR1, end it even then.
- A game waits at most a second for another to finish saving. After that it says that progress isn't
  being saved, and doesn't wait again until the other has let go. It still takes in what's been saved.
  The last save is no exception.
- The game never turns on the terminal's mouse reports.
