# Notes

## Rules that must always hold
1. No move ever lowers a worker's niceness, in the game or in the real process, even for root.
2. A move changes just the worker or the branch that I chose, and a new child starts with the
   niceness that its parent has at that moment.
3. Every level can be won within its move limit.
4. Whether I win depends only on my moves and the weight table, never on what else the machine does.
5. Restarting replaces all the workers, and none outlives the game, however it ends.
6. The live bars show what real processes get, and those all compete for one processor.
7. The game never starts under a policy in which my moves can't change the real shares.
8. What the board says of a worker's process comes true: one that's dead isn't "starting" for good, and
   one that's alive is never called gone.
9. Par is exact: some line of play wins in that many moves, and none wins in fewer.
10. Saved stars and hints are never lost or lowered, whether by a worse replay, an undo, another game, or
    a kill at any moment. No save touches progress that can't be understood.
11. A win's stars depend only on its moves and that level's hints. Hints that can't be read don't count
    against it, so while saved progress can't be read, a win may earn too many stars.
12. After u, play goes on just as if I had made only the moves that remain, and Enter gives the position
    that I had before pressing u.
13. The folder that I start in makes no difference to my progress.
14. When play ends, every star and hint that the game knew of is saved, or it says that progress wasn't.
    The owner accepts two limits:
    - There's no last save after SIGKILL, a crash, or a signal that reports one, such as SIGSEGV.
    - If the terminal stops taking output just as q, Ctrl-C, Ctrl-L or Ctrl-Z is pressed, the last save
      waits for the terminal to resume or close. SIGTERM then ends the game without it, and SIGUSR1 may
      not end it at all.

## Other rules

### Starting and ending
- A refusal to start goes to standard error, and the game exits with 1, without starting a worker or
  touching the screen. `--help` and a bad option are answered first, then the niceness, and then the
  scheduling policy. If the policy can't be found out, the game starts.
- If an ordinary user's game is reniced during play, play goes on, but after a restart, an undo or a new
  level it has no workers, and says so.
- Any signal that would kill the game and can be caught ends play as SIGTERM does, and the game then
  exits by it. SIGTERM, SIGINT, SIGHUP and SIGQUIT do nothing if they were ignored when it started, but
  the rarer ones, such as SIGUSR1, end it even then.

### Levels and moves
- The level decides when a child is born, and announces it, as in "after move 2". A birth isn't a move.
  Until everyone is born, predicted shares are those of the living workers, while targets are for the
  whole family.
- A level ends as soon as it's won, even with moves left. The known solution may not be the only one.
- Levels grow until the ninth, which has 7 workers and 5 moves, and then go on at that size. After
  level 4294967295 comes level 1.
- u goes back as far as the start of this try, and does nothing in the list. The line of keys has
  "u undo" just when it would do something, and "Out of moves" offers it. A win that's taken back and
  made again is scored afresh.
- Hints always describe the known solution from its first move.
- The list has no locked levels. The workers keep working while it's open, and Enter replaces them, even
  on the current level.

### The workers and their bars
- The game waits, and takes no keys, until the first worker's program is loaded. If that isn't done in
  30 seconds, it launches another in its place.
- Replacing the workers kills the old ones, but waits only a second or two for them. Under very heavy
  load, a polite one may not get the processor to exit until after the new ones have started.
- Only the Ctrl-Z key rests the workers. A stop signal from outside stops just the process that it's
  sent to.
- A worker is "starting" until it says hello, however long that takes. It's "never started" if it's
  killed before then, which shows within two seconds on a quiet machine, or if it's born into a killed
  branch. So is everyone, with the reason, if the first worker can't be started.
- If someone else kills a worker, its branch goes with it and is shown as gone, and the others carry on.
  If someone else raises its niceness, only the live side shows that, and the game doesn't lower it again.
  The level can still be played and won, and a restart or an undo mends both.
- A live share is a worker's part of what the whole family got, over at most the last 4 seconds.
  Measuring starts afresh when a niceness changes, or a worker comes or goes. While a started worker's
  entry in /proc can't be read, it's "measuring", and the reason is shown.
- All bars are on one scale, which ends at the first multiple of 10% that holds every predicted share
  and target. A live bar that's longer is cut off there.

### Saving
- A game takes in the others' progress when it opens a level or the list, after a hint, and before it
  scores a win. So h asks for one more hint than my screen shows, not one more than another game has.
- An opened level is saved by the time that the screen shows it, and counts as opened when it's saved,
  even if that's late. A hint, a win, an undo, a restart or quitting opens nothing.
- A save that fails is tried again every second, with all of this run's progress. If the last one fails,
  the game says so before "To carry on", even if it had nothing new to save.
- A game waits at most a second for another to finish saving. After that it says that progress isn't
  being saved, and doesn't wait again until the other has let go. It still takes in what's been saved.
