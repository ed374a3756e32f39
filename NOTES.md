# Notes

## Open questions about the spec
- **Who decides when a child is born?** The spec says that moves can only make processes more
  polite, so having a child isn't a move. A level announces its births, as in "after move 2".
- **How near is "reaching" a target?** Within half a percentage point. Linux's weights aren't exactly
  geometric, so with no margin the right gaps in niceness could lose by being one step higher overall.
- **What if the game itself is started with a niceness above 0?** Its workers couldn't start at 0, so
  it says so and exits.

## Rules that must always hold
1. No move ever lowers a worker's niceness, in the game or in the real process, even for root.
2. A move changes just the worker or the branch that I chose, and a new child starts with the
   niceness that its parent has at that moment.
3. Every level can be won within its move limit.
4. Whether I win depends only on my moves and the weight table, never on what else the machine does.
5. Restarting replaces all the workers, and none outlives the game, however it ends.
6. The live bars show what real processes get, and those all compete for one processor.
