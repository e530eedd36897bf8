# Notes

## Open questions about the spec
There are none.

## What must always hold
1. A counter that wraps never distorts my measurement: the change between two counts is the one whose absolute value is smallest, modulo the counter's range.
2. A reading is flagged as a flux jump exactly when that change exceeds my limit, on any axis. So a small step across the end of the range isn't flagged.
3. A frame with a bad checksum never becomes a reading.
4. Subtracting the holder's moment and adding it back gives me the original moment. That's exact for every reading and every run, whatever holder I set, and for my own arithmetic on moments within ±4 A·m². If I've scaled one by `*` or `/`, or added a bare number to it, and not called `rounded()`, its last digits may differ: by 4e-23 A·m² for `MagneticMoment(1e-12, 2e-12, 1e-9) / 3` and a holder of (1e-6, 1e-9, 4e-11).
5. I never get the reply to an earlier request in place of the one that I asked for, even if an earlier driver sent it. That rests on 16-bit sequence numbers, so it fails by a chance of 1 in 65,536 for each reply left by an earlier driver, and for a reply that's exactly 65,536 requests late.
6. A reading that fails loses nothing: my zero and my holder stay as they were, and my running counts take in every good reply and nothing else.
7. Steady drift never changes my answer. Adding the same counts from each step of a run to the next leaves the moment, positions and scatter exactly as they were, whenever both runs succeed. That's for the counts that the driver sees, so a step that's large enough to hide a turn of the counter is outside it. That takes a jump limit of 16,384 or more and a step beyond that limit, and no driver could see it.
8. A run with a flux jump or too much drift never gives a moment, and never becomes my holder. With three or more readings at each step, a leap of more than my jump limit from one step's counts to the next is a flux jump too, and one wild reading never hides it.
9. With three or more readings at each step, one wild reading among others that agree never changes the moment that a run gives me. Nor does one outvoted reading make my next single reading give a wrong moment, if I move the counters by no more than the jump limit from the run's last complete step.

## Other rules
### Single readings
- A change of exactly half the range, 32,768 counts, is taken as downward. The limit is at most 32,767, so it's always a jump.
- A change is measured from the last good reply, even one that a run outvoted, and the limit doesn't grow when the line fails in between.
- A jump stays in the counts and the raw moment. Only the reading in which it happened is flagged.
- `measure_holder` counts as a reading, and so does a call that gets a good reply and then fails with `FluxJump` or `OutOfRange`. A jump in it makes later readings unclean, but isn't flagged in them. Either can be the first reading after a run, and `set_holder` can't.
- The holder's moment is zero until it's measured or set, and zeroing keeps it. Zeroing happens in the driver, and resets nothing in the instrument.
- A scale may be negative, but has to be at least 1e-15 A·m² in size. A reading whose raw moment is beyond ±4 A·m² fails with `OutOfRange`. Taking the holder off never fails, here or in a run, even if it leaves more than 4 A·m².

### The line
- A single call never retries. After a bad frame the driver goes on listening, so `:bad_reply` takes 2 seconds to arrive.
- The wait for a reply also ends after `max_noise_bytes` of other bytes, which is 4096 unless it's set. A limit under 14 counts as 14, so that there's room for one late reply.

### Runs
- Step 0's later readings count from its first good reply until the step is complete, and end the run if they jump or are out of range, as any other does.
- A step is complete once all of its readings have had a good reply that's in range and isn't flagged.
- A run that fails before it has a zero of its own leaves the driver as it was, with any earlier run's last step in force.
- The counts of step 5 are the drift. Step k loses k fifths of it, keeping fractions, and is then scaled, rounded to 1e-15 A·m² and turned back. The raw mean of the four is rounded with halves away from zero.
- A request that fails isn't a reading. A reading that runs out of retries fails the run with its last error. A failure to load is never retried, whatever its type.
- A deadline that ends a wait looks like silence, so the run fails with `:canceled` at its next request, or with that wait's own error if it has no retries left.
- If several things are wrong, the first of these is reported: out of range as read, a flux jump, too much drift, out of range as corrected.

### Direction
- A vertical moment's declination is 0, and so is one that would round to 360.
- A moment with an infinite or NaN component, which only my own `*` or `/` can make, has no direction.
