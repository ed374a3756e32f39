// How niceness turns into shares of one processor. It's all whole numbers, so every machine gets
// the same answer.

pub const max_niceness = 19

// Only the half of Linux's range that an ordinary user can reach.
pub type Niceness = Int where 0 <= it <= max_niceness

// A part of the processor, in tenths of a percent.
pub type Share = Int where 0 <= it <= whole
pub const whole = 1000

type Weight = Int where 15 <= it <= 1024

// These are the numbers that Linux's scheduler uses.
const weights: [Weight; 20] = [
  1024, 820, 655, 526, 423, 335, 272, 215, 172, 137, 110, 87, 70, 56, 45, 36, 29, 23, 18, 15,
]

pub fn weight(niceness: Niceness) -> Weight { weights[niceness] }

// Being more polite always costs weight.
claim every niceness in 0..max_niceness { weight(niceness + 1) < weight(niceness) }

// Returns `part` out of `total`, to the nearest tenth of a percent.
pub fn share(part: Size, total: Size) -> Share {
  require part <= total and 0 < total < 1 << 50

  // It's out by half a tenth at most, and a tie is rounded up.
  claim (2 * result - 1) * total <= 2000 * part < (2 * result + 1) * total

  (part * whole + total / 2) / total
}

// Returns the share that each of these competitors gets.
pub fn shares(competitors: [Niceness]) -> List<Share> {
  claim result.size == competitors.size
  claim every i, niceness in competitors {
    result[i] == share(weight(niceness), competitors.sum(each => weight(each)))
  }

  total = competitors.sum(each => weight(each))
  competitors.map(niceness => share(weight(niceness), total))
}

pub fn percent(amount: Share) -> Text { "{amount / 10}.{amount % 10}%" }
