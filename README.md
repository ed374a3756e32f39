# After You, Please

A puzzle game played on real busy processes, where players reach target processor shares using moves
that can only make processes more polite.

Each level starts a family of workers that compete for one processor. You have a few cards and a
limited number of moves. A card raises the niceness of one worker, or of a whole branch, and there's
no taking it back. From level 4, children are born between moves, with the niceness that their parent
has at that moment. Bring every predicted share within half a point of its target to win.

```
  Worker          Nice    Predicted over target          Live, from /proc
  Ada              0      ▄▄▄▄▄▄▄▄▄▄▄     30.5% → 34.4%  ▄▄▄▄▄▄▄▄▄▄▄     30.9%
  │                       ▀▀▀▀▀▀▀▀▀▀▀▀▀▘  37.3%          pid 19761  nice 0
▸ ├ Bea            2 → 6  ▄▄▄▄▄▄▄         19.5% → 9.1%   ▄▄▄▄▄▄▄         19.3%
  │ │                     ▀▀▀▀▀▘          15.4%          pid 19763  nice 2
```

The arrows show what the selected move would do.

## Playing
It needs Linux and a terminal of 80 by 24, and no special rights. It keeps one processor busy.

    stet build                      # writes tmp/main
    tmp/main                        # random levels, from the first
    tmp/main --seed 1 --level 4     # the level above

| Key | What it does |
|-|-|
| ↑ ↓ | choose a worker |
| ← → | choose a card |
| Enter | play the card on the worker |
| h | give a hint: first the nicenesses to aim for, and then the solution, a move at a time |
| r | restart the level, with new workers |
| n | go to the next level, after a win |
| q | quit, and print the options that carry on from here |

## What's proved
- In the game's own record of the family, no move lowers a niceness. A card adds its steps, up to 19,
  to just the chosen worker or branch, and a newborn gets its parent's niceness.
- No card is played twice, the move limit is never passed, and a refused move changes nothing.
- A level is won exactly when everyone is born and the weight table puts each share, to the nearest
  tenth of a percent, within half a point of its target. That decision reads nothing from the machine.
- A running worker only ever sets a niceness above the one that it has just read for itself. Starting
  each attempt's first worker at 0 is only tested.

## What's checked at run time
Each level's solution is played through the game's rules before the level is offered, and has to win
within the move limit. It's proved that no level skips this check.

## What's only tested
- That the generator finds a level, and that its solution also reaches the targets in a separate model.
- That the real processes follow the game: their parents, nicenesses and single processor, and that
  their live shares come within two points of the table's under outside load.
- That restarting replaces every worker, that they rest after Ctrl-Z, and that none is left after q,
  Ctrl-C, SIGTERM, SIGKILL or a closed terminal.
- The screen, the keys and the reading of /proc.
