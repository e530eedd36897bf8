# Notes

## Open questions about the spec
- **Is a plain wrap a flux jump?** SPEC.md's first sentence flags a jump "whenever a reading's counter wraps past its range", but its rules flag one "exactly when that change exceeds the configured limit". They disagree when a counter steps from 65535 to 0. The driver follows the exact rule, so a small step across the end of the range is unwrapped and isn't flagged.

## What must always hold
1. A counter that wraps never distorts my measurement: the change between two counts is the one whose absolute value is smallest, modulo the counter's range.
2. A reading is flagged as a flux jump exactly when that change exceeds my limit, on any axis.
3. A frame with a bad checksum never becomes a reading.
4. Subtracting the holder's moment and adding it back gives me the original moment.
5. I never get the reply to an earlier request in place of the one that I asked for.
6. A reading that fails loses nothing: my zero, my holder and my running counts stay as they were.
