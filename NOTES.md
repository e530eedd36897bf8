# Notes

## Open questions about the spec
- **Is a plain wrap a flux jump?** SPEC.md's first sentence flags a jump "whenever a reading's counter wraps past its range", but its rules flag one "exactly when that change exceeds the configured limit". They disagree when a counter steps from 65535 to 0. The driver follows the exact rule, so a small step across the end of the range is unwrapped and isn't flagged.
- **Does the holder round trip have to be exact for a mean that the caller hasn't rounded?** It's exact for every subtraction that the driver makes. But a caller's own `*` or `/` can leave a fraction of 1e-15 A·m², and then their own `(m - h) + h` can differ from `m` in its last digits: by 4e-23 A·m² for `m = MagneticMoment(1e-12, 2e-12, 1e-9) / 3` and `h = MagneticMoment(1e-6, 1e-9, 4e-11)`. A Stet vector's operators are plain float arithmetic, and can't be made to round or refuse. Integer components would make it exact, but importers would lose `+`, `-`, `*` and `/`. I kept the vector that SPEC.md advises, and read its rule as being about the moments that the driver subtracts.
- **Is a 1 in 65,536 chance of a stale zero acceptable?** That's what is left of rule 5 when a driver starts on a line that holds an earlier one's reply. It also costs importers a `may use Random` grant. A wider sequence number would shrink the chance, but changes the instrument's protocol.
- **Should a call have an overall time limit?** It only gives up after 2 seconds of silence, or after `max_noise_bytes`. With one stray byte every 1.9 seconds, that takes 2 hours 10 minutes. A limit in the driver would need another grant, so it's left to the caller's `tasks.within`.
- **Should a reading after a failed one be trusted?** With a limit of 30,000, two legal steps of 30,000 with a lost reply between them read as a clean -5,536. That follows SPEC.md's rule, and README.md says to repeat a failed reading before moving on. The driver could refuse moments once enough readings have been missed to hide a turn, but then plain retries would sometimes need a new zero.
- **Should `moment - 1e-10` be possible?** Stet lets a bare number be added to any vector. For a moment it counts in units of 1e-15 A·m², so this silently takes off 1e-25 A·m². Only giving up the vector's operators would refuse it.

## What must always hold
1. A counter that wraps never distorts my measurement: the change between two counts is the one whose absolute value is smallest, modulo the counter's range.
2. A reading is flagged as a flux jump exactly when that change exceeds my limit, on any axis.
3. A frame with a bad checksum never becomes a reading.
4. Subtracting the holder's moment and adding it back gives me the original moment. That's exact for every reading, whatever holder I set, and for my own arithmetic on moments within ±4 A·m². If I've scaled one by `*` or `/`, or added a bare number to it, and not called `rounded()`, its last digits may differ (see above).
5. I never get the reply to an earlier request in place of the one that I asked for, even if an earlier driver sent it. That rests on 16-bit sequence numbers, so it fails by a chance of 1 in 65,536 for each reply left by an earlier driver, and for a reply that's exactly 65,536 requests late.
6. A reading that fails loses nothing: my zero and my holder stay as they were, and my running counts take in every good reply and nothing else.

## Other rules
- A change of exactly half the range, 32,768 counts, is taken as downward. The limit is at most 32,767, so it's always a jump.
- A change is measured from the last good reply, and the limit doesn't grow when the line fails in between.
- A jump stays in the counts and the raw moment. Only the reading in which it happened is flagged.
- `measure_holder` counts as a reading, and so does a call that gets a good reply and then fails with `FluxJump` or `OutOfRange`. A jump in it makes later readings unclean, but isn't flagged in them.
- The holder's moment is zero until it's measured or set, and zeroing keeps it. Zeroing happens in the driver, and resets nothing in the instrument.
- A scale may be negative, but has to be at least 1e-15 A·m² in size. A reading whose raw moment is beyond ±4 A·m² fails with `OutOfRange`.
- The driver never retries by itself. After a bad frame it goes on listening, so `:bad_reply` takes 2 seconds to arrive.
- The wait for a reply also ends after `max_noise_bytes` of other bytes, which is 4096 unless it's set. A limit under 14 counts as 14, so that there's room for one late reply.
