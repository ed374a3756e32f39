# After You, Please

A puzzle game played on real busy processes, where players reach target processor shares using moves
that can only make processes more polite.
