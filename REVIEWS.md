# Reviews

## 2027-01-08, at d8f2a52
I found no wrong window, chance or report, and no panic. I found one bug, which is of speed.

### Bug: one chance takes minutes on a busy log in nanoseconds
**Input.** A day's log in nanoseconds, with windows of an hour, as in tests/input.tests. Its first hour has 192,000 events, or 53 a second. Ask how often the first position is covered.
```stet
hour = 3_600_000_000_000
var rng = random.new(1)
events = List.filled_by(192_000, _ => Span.at(rng.below(hour)))
index = Index.new([Source { length: 24 * hour, events }], hour)
chance = index.chance(:around_any_event, 0, 0)
```
**The right answer** is about 4.13e-12, within seconds. README.md warns that the time goes with the square of the number of such events, but gives 4 s for 192,000, and says that time doesn't depend on the lengths. GMP adds up the same fractions exactly in 4 s on the same machine.

**What it did.** Built with `stet build`, that one call took 163 s. With an hour of 48 kHz samples (`hour = 172_800_000`), it took 58 s. With nanoseconds and 48,000 events, it took 11 s, where README.md gives 0.3 s. A mix of the 192,000 events as 400 equal kinds gave the same fraction in 33 s.

### For the owner to decide
These are all in README.md or NOTES.md, and do as they say, but could hurt a user.
- **One bad position loses a clip's calls.** With windows of 50 and `pad_clips`, a clip of 30 whose position 29 is unusable has no window for its event 5..20. Nor has a source of 50 whose 30..50 is unusable, though its good part would be padded as a source of its own. Both events are reported. The first is the open question in NOTES.md.
- **One bad position inside a call loses the call.** With windows of 50, the event 500..520 has no window if position 510 is unusable. It's reported.
- **Scraps crowd out good data by position.** For README.md's clean hour and damaged second, 86,886 of 100,000 draws held a single sample. The draws give no warning of it.
- **Blanks give away a call.** In a mix of padded clips and background, only the calls have blanks, and a model could learn that.

### What I tried
- A program that imports the package by `stet add`, against a separate model in Python with exact fractions. On 10,000 generated archives, they agreed on all four reports, 5 million chances and their floats, and the chances or refusals of each archive's mix. Each of 11 million draws was a window that the model allows.
- Those archives had windows from 1 to 2^59, with spans and lengths at and beside each edge. They also had damaged and clean clips, with the option on and off, repeated events, the largest margin, huge weights, and kinds that are empty, hold a NUL or differ only by case, a space or Unicode form.
- With the option off, 2,500 of those archives gave the same output, draws included, as the version before clips (d423510).
- No sources, an empty source, a window or a source of 2^63 - 1, and ids and spans at the ends of an Int. README.md's two programs print what it shows.
- Speed with a million kinds, a mix of two million parts, a million spans in reverse order, a million tied events over a million dropouts, and an event at every position. Each step took 3 s or less.
