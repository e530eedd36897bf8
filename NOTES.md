# Notes

## Open questions about the spec
- **Is a plain wrap a flux jump?** SPEC.md's first sentence flags a jump "whenever a reading's counter wraps past its range", but its rules flag one "exactly when that change exceeds the configured limit". They disagree when a counter steps from 65535 to 0. The driver follows the exact rule, so a small step across the end of the range is unwrapped and isn't flagged.

## What must always hold
1. A counter that wraps never distorts my measurement: the change between two counts is the one whose absolute value is smallest, modulo the counter's range.
2. A reading is flagged as a flux jump exactly when that change exceeds my limit, on any axis.
3. A frame with a bad checksum never becomes a reading.
4. Subtracting the holder's moment and adding it back gives me the original moment.
5. I never get the reply to an earlier request in place of the one that I asked for.
6. A reading that fails loses nothing: my zero, my holder and my running counts stay as they were.

## Other rules
- A change of exactly half the range, 32,768 counts, is taken as downward. The limit is at most 32,767, so it's always a jump.
- A change is measured from the last reading or zero that succeeded, and the limit doesn't grow when readings fail in between.
- A jump stays in the counts and the raw moment. Only the reading in which it happened is flagged.
- `measure_holder` counts as a reading, even when it then fails because of a jump.
- The holder's moment is zero until it's measured or set, and zeroing keeps it. Zeroing happens in the driver, and resets nothing in the instrument.
- A scale may be negative, but has to be at least 1e-15 A·m² in size. A reading whose raw moment is beyond ±4 A·m² fails with `OutOfRange`.
- The driver never retries by itself. After a bad frame it goes on listening, so `:bad_reply` takes 2 seconds to arrive.
- The wait for a reply also ends after `max_noise_bytes` of other bytes, which is 4096 unless it's set.
- Sequence numbers start at 0 in each driver and repeat after 65,536 requests, so rule 5 doesn't cover a reply that's that late, or one meant for an earlier driver.
