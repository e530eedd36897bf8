# Reviews

## 2027-01-07, of 955b31f
No bug found.

### For the owner to decide
Each of these gave a wrong moment with no warning. The first two are gaps that NOTES.md names, and the third follows from its rules. The scale is 1e-12, there are 3 readings at each step, and moments are in units of 1e-12 A·m².

1. **After a run is refused for a hidden turn, single readings are a turn out and look clean.** The jump limit is 30,000, the specimen is (0, 0, 25,000), and step 1's first reply is off by 15,000 on z. The run fails with `TooMuchDrift` at a drift limit of 100, and with `FluxJump` at 100,000. Either way, `read().moment()` of the empty chamber then gives (0, 0, -65,536), and `measure_holder()` makes that the holder. After any other `FluxJump` both are refused until the next zero. Should they be here?
2. **A wild reading can hide a real flux jump, which then gets into the holder.** The jump limit is 1,000, the drift limit is 1,500, and a holder run measures (20, 0, 0). The flux jumps by 1,200 on z as step 2 is loaded, and the run fails with `FluxJump`. If that step's first reply is also off by -400 on z, the run succeeds, and the holder becomes (20, 0, 300). So the outvoted reading decides whether there's a result. It takes a drift limit that lets the jump through. Is that within "a run with a flux jump never gives a moment"?
3. **A run's wild last reading can put the next single reading a turn out.** The jump limit is 30,000, and step 5's last reply is off by -15,000 on z. The run outvotes it, and is right. A specimen of (0, 0, 25,000) then reads as a clean (0, 0, -40,536), though neither movement is over the limit. The ticket's case 4 asks for the change to be measured from that reply. Should this limit be stated?

Two limits that the owner has settled are as stated: a run reads a specimen of 60,000 counts as -5,536 with no scatter, and `moment - 1e-10` takes off 1e-25 A·m².

### What I tried
- A built importer with its own `Serial` provider, against a separate model in exact fractions. It ran 20,000 random sequences of zeros, readings, holder measurements and both kinds of run. They had 1 to 99 readings a step, ties, wild readings, jump limits from 0 to 32,767, steps at and just over the limit, and uneven and negative scales. Replies were lost, late, garbled, cut short or split up. Every result, error, holder and count of requests agreed.
- One wild reading at each of a run's 18 places, on the simulated instrument, with 10 sizes up to a whole turn, 4 specimens and 4 jump limits. Each of the 2,880 runs gave the exact moment or `FluxJump`.
- Noise over the limit in a run, a deadline that ends during a loading, numbers of readings from -1 to 101, and declinations next to 180 and 360.
- README.md's examples, in a new importer.
- The demo on a pseudo-terminal, with a reply that's slow, repeated, cut short or behind an echo of the request, and with input that ends early.

### Slips that the proofs allow
In a scratch copy, each of these left all 127 claims proved, and the tests caught each one. The committed code has none of them.
- `run` skips the check for a hidden turn.
- A run that fails with `FluxJump` zeroes the driver, so later readings look clean.
- A run that fails with `:no_reply` leaves the driver with made-up counters.

## 2027-01-07, of 87b395f
No bug found. This second review looked where the one above didn't, and its three questions are still open.

### For the owner to decide
Each of these gave a wrong moment with no warning, and the documents allow each one. The scale is 1e-12, and moments are in units of 1e-12 A·m².

1. **A small flux shift that stays is taken for steady drift, and gets into the holder.** The jump limit is 10,000, the drift limit is 100, and a holder run measures (20, 0, 0) with 3 readings at each step. The flux shifts by 100 on z as step 1 is loaded. The run succeeds, and the holder becomes (20, 0, 50), with a scatter of 25.8. So a run can be out by half of its drift limit. README.md's example uses a limit of 100 for a specimen of 20 counts. Should it say to keep the limit small beside the specimen, and to check a holder run's scatter?
2. **A lost reply can hide a turn of the counter.** The jump limit is 30,000. A specimen is brought in to (0, 0, 30,000), that reading fails with `:no_reply`, and it's brought on to (0, 0, 60,000). The next reading is a clean (0, 0, -5,536). NOTES.md names this, and README.md says to repeat a failed reading first. Is that advice enough?
3. **A new driver can take an earlier driver's reply as its zero.** The earlier driver's reply, with (700, 0, 0) in the chamber, comes late. I forced both drivers to start at the same sequence number, and the empty chamber then read as a clean (-700, 0, 0). Rule 5 names this, at a chance of 1 in 65,536. Is that rare enough?

### What I tried
- A deadline at every millisecond of a run on a slow simulated line, so that it fell inside writes and partway through frames. The same driver's next run was exact each time, with no retries.
- A built importer with the demo's provider, on a socket and the real clock. Its deadline ended an endless flood of noise, with 2^56 retries or noise bytes allowed, and a trickle too. Replies that took 1.9 seconds worked, and ones that took 2.1 failed.
- Large sizes. 400 runs of 99 readings a step (237,600 requests) were exact, in 6 seconds and under 16 MB. Ten times the noise took ten times as long, up to 10 MB before each reply. 70,000 single readings at the jump limit, with late replies among them, stayed exact past the wrap of the sequence number.
- Eight drivers at once, each with its own instrument, and a `load` that reads with a second driver. All were right. Two drivers that poll one line at once, which README.md rules out, fail with errors.
- The simulated instrument as an importer uses it. 3,000 known holders and specimens came back to within a count, give or take rounding to 1e-15, on uneven and negative scales from 1e-15 to 1e-5. Runs got past every change to one byte of a reply. Its `:noise` fault is slow only at great sizes: 100,000 bytes take under a second, and a million take 14 seconds.
- One wild reading while the flux drifts by 4 counts from each reading to the next. It moved the moment by 1 count, which rule 10 allows, since the other readings don't agree.
- Misuse by an importer: editing a holder, settings, a reading or a run, using the driver inside its own `load`, and dropping a result. None of it compiles.
- The demo on a pseudo-terminal set up by README.md's `stty` line, with all 256 byte values in the counters. Also a 3-second suspension, an interrupt, odd and long input, and a descriptor 3 that's one-way, a socket, a loopback, a folder or no serial line. It never gave a wrong moment, and never hung. If descriptor 3 is an ordinary file, the request overwrites its first 8 bytes.
- `stet release --scripts` in a scratch copy, which passed.
