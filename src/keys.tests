// Keys that several modules' tests type.
pub const up = "\x1b[A"
pub const down = "\x1b[B"
pub const right = "\x1b[C"

// Seed 3's level 9: +2 one on Bea, +3 one on Dot, +2 branch on Cy and +3 branch on Flo.
pub const short_way = "{down}{right}\r{down}{down}\r{up}{right}\r{up}\r"

// The same level: +3 one on Dot, +2 one on Cy, +1 one on Bea, +1 branch on Bea and +3 branch on
// Flo.
pub const long_way = "{up}{up}{right}{right}\r{up}\x1b[D\r{up}\x1b[D\r\r{down}{right}\r"

// The same level, lost: the short way's first three moves, +3 branch on Bea and +1 one on Gus.
pub const wrong_way = "{down}{right}\r{down}{down}\r{up}{right}\r{up}{up}\r{down}{down}\r"

// Seed 1's level 1: +4 one on Bea.
pub const level_1 = "{down}{right}\r"

// Its level 2: +1 one on Ada and +4 one on Cy.
pub const level_2 = "\r{up}{right}\r"

// Its level 4: +4 one on Bea and +2 one on Dot.
pub const level_4 = "{down}{right}\r{down}\r"
