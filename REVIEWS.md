# Reviews

## 2027-01-08, at d8f2a52
I found no wrong window, chance or report, and no panic. I found one bug, which is of speed.

### Bug: one chance takes minutes on a busy log in nanoseconds
**Input.** A day's log in nanoseconds, with windows of an hour, as in tests/input.tests. Its first hour has 192,000 events, or 53 a second. Ask how often the first position is covered.
```stet
hour = 3_600_000_000_000
var rng = random.new(1)
events = List.filled_by(192_000, _ => Span.at(rng.below(hour)))
index = Index.new([Source { length: 24 * hour, events }], hour)
chance = index.chance(:around_any_event, 0, 0)
```
**The right answer** is about 4.13e-12, within seconds. README.md warns that the time goes with the square of the number of such events, but gives 4 s for 192,000, and says that time doesn't depend on the lengths. GMP adds up the same fractions exactly in 4 s on the same machine.

**What it did.** Built with `stet build`, that one call took 163 s. With an hour of 48 kHz samples (`hour = 172_800_000`), it took 58 s. With nanoseconds and 48,000 events, it took 11 s, where README.md gives 0.3 s. A mix of the 192,000 events as 400 equal kinds gave the same fraction in 33 s.

### For the owner to decide
These are all in README.md or NOTES.md, and do as they say, but could hurt a user.
- **One bad position loses a clip's calls.** With windows of 50 and `pad_clips`, a clip of 30 whose position 29 is unusable has no window for its event 5..20. Nor has a source of 50 whose 30..50 is unusable, though its good part would be padded as a source of its own. Both events are reported. The first is the open question in NOTES.md.
- **One bad position inside a call loses the call.** With windows of 50, the event 500..520 has no window if position 510 is unusable. It's reported.
- **Scraps crowd out good data by position.** For README.md's clean hour and damaged second, 86,886 of 100,000 draws held a single sample. The draws give no warning of it.
- **Blanks give away a call.** In a mix of padded clips and background, only the calls have blanks, and a model could learn that.

### What I tried
- A program that imports the package by `stet add`, against a separate model in Python with exact fractions. On 10,000 generated archives, they agreed on all four reports, 5 million chances and their floats, and the chances or refusals of each archive's mix. Each of 11 million draws was a window that the model allows.
- Those archives had windows from 1 to 2^59, with spans and lengths at and beside each edge. They also had damaged and clean clips, with the option on and off, repeated events, the largest margin, huge weights, and kinds that are empty, hold a NUL or differ only by case, a space or Unicode form.
- With the option off, 2,500 of those archives gave the same output, draws included, as the version before clips (d423510).
- No sources, an empty source, a window or a source of 2^63 - 1, and ids and spans at the ends of an Int. README.md's two programs print what it shows.
- Speed with a million kinds, a mix of two million parts, a million spans in reverse order, a million tied events over a million dropouts, and an event at every position. Each step took 3 s or less.

## 2027-01-08, second review, at b81d14c
I found no new bug. The code hasn't changed since the review above, so its slow chance is still open.

### For the owner to decide
These do as README.md or NOTES.md says, but could hurt a user.
- **A log in nanoseconds can be too large to index.** README.md calls the limit astronomical, but with windows of a second, a year from each of 293 sensors is refused, and 292 are accepted. With windows of a day, a clean year is refused if a second source of two days has 110,000 dropouts, a second apart. That archive has just 0.3% of 2^63 legal starts, and is refused for its padded windows, even if nobody draws them. The message says only that there are too many windows, and names no source and no remedy, such as a coarser unit.
- **A repeated row doubles a call's share, with no warning.** With owls at 500, 500 and 800 and windows of 10, a draw around "owl" covers 500 with the chance 2/3, and `kinds()` counts three owls. Merging two people's labels would do that.
- **One event that's a sample too long refuses the whole archive.** The event 47000..48001 in a source of 48,000 does, as could come of rounding seconds to samples. The message names the source and the span.

### What I tried
All of it was through a program that imports the package by `stet add`.
- **How often each window comes up,** which the first review didn't count. I compared 620 million draws, from 3,100 generated mixes with clips padded or not, with a new model in Python. Each was a window that the model allows, and the chi-squared scores were spread as fair draws' would be. A million consecutive seeds gave even first draws, and so did a million of `random.stream`'s generators.
- **Crowded events,** for the arithmetic that isn't proved: up to 1,500 events in a source of a few windows, and mixes of up to 4,000 parts. All 14,000 chances matched the model's in lowest terms, in print and in each bit of the float, with denominators of up to 5,000 digits.
- **Several tasks sharing an index and a mix.** They gave the model's chances, and the same draws as one task did.
- **Other targets.** JavaScript and WebAssembly builds gave the same 8,000 draws and chances as a native one, with windows from 10 to 2^52. `stet release` passes for the package, and for a program that imports it.
- **A careless caller.** Changing an index's size or sources, a mix's parts or a chance doesn't compile. Nor does replacing an index under its mix, or calling an `internal` method.
- **Speed.** Two million events in six orders that are hard on a sort each took 0.5 s or less to index. A mix with a part for each of a million events in a day's sound took 0.1 ms for a chance. Printing a chance of 128,000 characters took 8 ms.
