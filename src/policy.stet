// The scheduling policy that this process runs under, which its workers would inherit.
import io
import ./proc

// These are Linux's numbers.
const normal = 0
const batch = 3

pub fn heeds_niceness(policy: Int) -> Bool { policy == normal or policy == batch }

// Returns none if it can't be found out, for whatever reason.
pub fn current() -> Int? {
  line = io.read("/proc/self/stat") catch _ { return none }
  proc.parse_policy(line)
}
