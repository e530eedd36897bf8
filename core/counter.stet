// The arithmetic of the instrument's 16-bit counters, which wrap.

must only panic explicitly

pub const range = 65_536

// How far a counter moved between two readings, in counts.
pub type Change = Int where -32_768 <= it <= 32_767

// The most that a counter can physically move between two readings. Half the range or more would
// hide every jump, since no change is larger than that.
pub type JumpLimit = Int where 0 <= it <= 32_767

// Returns the shortest way from one count to the next. Half the range is as short in both
// directions, and is taken as downward.
pub fn unwrap(last: u16, next: u16) -> Change {
  claim (last + result - next) % 65_536 == 0
  claim every other: Int {
    if (last + other - next) % 65_536 == 0 { result.abs() <= other.abs() }
  }

  upward = (Int(next) - Int(last)).floor_mod(range)
  if upward < range / 2 { upward } else { upward - range }
}

pub fn is_flux_jump(change: Change, limit: JumpLimit) -> Bool {
  claim result == not (-limit <= change <= limit)

  change.abs() > limit
}

// What a counter shows when the flux is at `position`, counted without wrapping.
spec fn shown_at(position: Int) -> u16 { u16(position.floor_mod(65_536)) }

// However often the counter has wrapped, a real movement is measured exactly and raises no alarm.
pub proof fn real_movement_is_recovered(position: Int, movement: Int, limit: JumpLimit) {
  require -limit <= movement <= limit

  spec change = unwrap(shown_at(position), shown_at(position + movement))
  claim change == movement and not is_flux_jump(change, limit)
}

// A leap is caught unless it's so large that it lands within the limit of a whole turn.
pub proof fn leap_is_caught(position: Int, leap: Int, limit: JumpLimit) {
  require limit < leap.abs() < 65_536 - limit

  claim is_flux_jump(unwrap(shown_at(position), shown_at(position + leap)), limit)
}
