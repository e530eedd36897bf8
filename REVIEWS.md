# Reviews

## 2027-01-07, of 955b31f
No bug found.

### For the owner to decide
Each of these gave a wrong moment with no warning. The first two are gaps that NOTES.md names, and the third follows from its rules. The scale is 1e-12, there are 3 readings at each step, and moments are in units of 1e-12 A·m².

1. **After a run is refused for a hidden turn, single readings are a turn out and look clean.** The jump limit is 30,000, the specimen is (0, 0, 25,000), and step 1's first reply is off by 15,000 on z. The run fails with `TooMuchDrift` at a drift limit of 100, and with `FluxJump` at 100,000. Either way, `read().moment()` of the empty chamber then gives (0, 0, -65,536), and `measure_holder()` makes that the holder. After any other `FluxJump` both are refused until the next zero. Should they be here?
2. **A wild reading can hide a real flux jump, which then gets into the holder.** The jump limit is 1,000, the drift limit is 1,500, and a holder run measures (20, 0, 0). The flux jumps by 1,200 on z as step 2 is loaded, and the run fails with `FluxJump`. If that step's first reply is also off by -400 on z, the run succeeds, and the holder becomes (20, 0, 300). So the outvoted reading decides whether there's a result. It takes a drift limit that lets the jump through. Is that within "a run with a flux jump never gives a moment"?
3. **A run's wild last reading can put the next single reading a turn out.** The jump limit is 30,000, and step 5's last reply is off by -15,000 on z. The run outvotes it, and is right. A specimen of (0, 0, 25,000) then reads as a clean (0, 0, -40,536), though neither movement is over the limit. The ticket's case 4 asks for the change to be measured from that reply. Should this limit be stated?

Two limits that the owner has settled are as stated: a run reads a specimen of 60,000 counts as -5,536 with no scatter, and `moment - 1e-10` takes off 1e-25 A·m².

### What I tried
- A built importer with its own `Serial` provider, against a separate model in exact fractions. It ran 20,000 random sequences of zeros, readings, holder measurements and both kinds of run. They had 1 to 99 readings a step, ties, wild readings, jump limits from 0 to 32,767, steps at and just over the limit, and uneven and negative scales. Replies were lost, late, garbled, cut short or split up. Every result, error, holder and count of requests agreed.
- One wild reading at each of a run's 18 places, on the simulated instrument, with 10 sizes up to a whole turn, 4 specimens and 4 jump limits. Each of the 2,880 runs gave the exact moment or `FluxJump`.
- Noise over the limit in a run, a deadline that ends during a loading, numbers of readings from -1 to 101, and declinations next to 180 and 360.
- README.md's examples, in a new importer.
- The demo on a pseudo-terminal, with a reply that's slow, repeated, cut short or behind an echo of the request, and with input that ends early.

### Slips that the proofs allow
In a scratch copy, each of these left all 127 claims proved, and the tests caught each one. The committed code has none of them.
- `run` skips the check for a hidden turn.
- A run that fails with `FluxJump` zeroes the driver, so later readings look clean.
- A run that fails with `:no_reply` leaves the driver with made-up counters.
