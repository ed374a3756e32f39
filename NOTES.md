# Notes

## Open questions about the spec
None.

## Rules that must always hold
1. No move ever lowers a worker's niceness, in the game or in the real process, even for root.
2. A move changes just the worker or the branch that I chose, and a new child starts with the
   niceness that its parent has at that moment.
3. Every level can be won within its move limit.
4. Whether I win depends only on my moves and the weight table, never on what else the machine does.
5. Restarting replaces all the workers, and none outlives the game, however it ends.
6. The live bars show what real processes get, and those all compete for one processor.
7. The game never starts under a policy in which my moves can't change the real shares.
8. What the board says of a worker's process comes true: one that's dead isn't "starting" for good, and
   one that's alive is never called gone.

## Other rules
- The game refuses to start above niceness 0. If an ordinary user's game is reniced later, play goes on,
  but each new attempt has no workers, and says so.
- Under any scheduling policy but normal and batch, the game says so on standard error and exits with
  1, without starting a worker or touching the screen. `--help`, a bad option and a niceness above 0
  are answered first. If the policy can't be found out, the game starts.
- Every worker who's there at the start of a level has niceness 0.
- The level decides when a child is born, and announces it, as in "after move 2". A birth isn't a move.
- A target is reached within half a percentage point.
- A level can't be won until all of its children are born. Until then, predicted shares are those of
  the living workers, while targets are for the whole family.
- A level ends as soon as it's won, even with moves left. The known solution may not be the only one,
  or the shortest.
- Levels grow until the ninth, which has 7 workers and 5 moves, and then go on at that size. After
  level 4294967295 comes level 1.
- Hints cost nothing. They outlast a restart, and always describe the solution from the first move.
- A live share is a worker's part of what the whole family got, over at most the last 4 seconds.
  Measuring starts afresh when a niceness changes, or a worker comes or goes.
- All bars are on one scale, which ends at the first multiple of 10% that holds every predicted share
  and target. A live bar that's longer is cut off there.
- The workers run on the last processor that the game is allowed to use when their attempt starts.
- A restart kills the old workers, but waits only a second or two for them. Under very heavy load, a
  polite one may not get the processor to exit until after the new ones have started.
- Only the Ctrl-Z key rests the workers. A stop signal from outside stops just the process that it's
  sent to.
- If someone else kills a worker, its branch goes with it and is shown as gone. If someone else raises
  its niceness, the game doesn't lower it again. Neither affects winning, and a restart mends both.
- A worker is "starting" until it says hello, however long that takes. One who's killed before then is
  "never started", within two seconds on a quiet machine, and those outside its branch carry on.
- The game waits, and takes no keys, until the first worker's program is loaded. If that isn't done in
  30 seconds, it launches another in its place.
- While a started worker's entry in /proc can't be read, it's "measuring", and the reason is shown.
- A child who's born into a killed branch is shown as "never started". So is everyone, with the reason,
  if the first worker can't be started. The level can still be played.
- Nothing is saved.
