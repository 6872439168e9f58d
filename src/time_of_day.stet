// Arithmetic on times of day, which is all that most sentences give.
import ./fields { SecondOfDay }
import ./station { GapSeconds }

pub const day = 86_400

// A time that's at most this far back is from a late line or a slow clock, and not from tomorrow.
// It's small because two trips that were put on one day would be merged, and nobody would notice.
const max_step_back = 60

// The shorter way round the clock: 2 from 23:59:59 to 00:00:01, and -2 back again.
pub fn seconds_between(from: SecondOfDay, to: SecondOfDay) -> Int {
  claim (from + result).floor_mod(86_400) == to
  claim -43_200 <= result < 43_200

  (to - from + day / 2).floor_mod(day) - day / 2
}

// Whether a step of this many seconds, forward or back, is too short to be a break.
pub fn is_within_gap(step: Int, gap: GapSeconds) -> Bool { step.abs() <= gap }

// Whether two times of day are at most a gap apart, the shorter way round the clock.
pub fn are_near(one: SecondOfDay, other: SecondOfDay, gap: GapSeconds) -> Bool {
  is_within_gap(seconds_between(one, other), gap)
}

// How long a break is taken to have lasted, when only the times of day at its ends are known.
pub fn length_of_break(from: SecondOfDay, to: SecondOfDay) -> Int {
  claim (from + result).floor_mod(86_400) == to
  claim -60 <= result < 86_400 - 60

  (to - from + max_step_back).floor_mod(day) - max_step_back
}
