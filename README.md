# random_windows
A Stet package that cuts random fixed-length excerpts from many long sequences, such as recordings, sensor logs or documents. You give it each source's length, unusable stretches and marked events. It tells you where to cut, and the exact chance that a draw covers any position. It never sees the data itself.

Add it to a project with `stet add PATH/TO/THIS/FOLDER audio/random_windows`, where `audio` is a scope of your choice.

```stet
import random
import audio/random_windows { Index, Source, Span }

fn main() {
  sources: List<Source> = [
    Source { length: 1000, unusable: [Span { start: 400, end: 450 }], events: [Span.at(700)] },
    Source { length: 60 },
  ]

  index = Index.new(sources, 100)
  for short in index.short_sources() { Console.print("{short}") }
  for id in index.unreachable_events() { Console.print("no window fits event {id}") }

  var rng = random.new(7)
  window = index.draw(:by_start, edit rng)
  Console.print("cut {window.size} from source {window.source} at {window.offset}")

  Console.print("by start: {index.chance(:by_start, 0, 0)}, {index.chance(:by_start, 0, 200)}")
  Console.print("padded: {index.chance(:by_position, 0, 0)}, {index.chance(:by_position, 0, 200)}")
}
```
```text
source 1 has no room for a window: its longest usable stretch is 0..60
cut 100 from source 0 at 675
by start: 1/752, 25/188
padded: 100/1307, 100/1307
```
Sources, events and positions count from 0, and a `Span` leaves out its `end`. Spans may be unsorted, and may overlap. The same input and seed give the same windows. For a longer example, which draws the chances as bars, build the demo with `stet build demo/main.stet -o tmp/demo` and run `tmp/demo`.

## Ways to draw
`index.draw(sampling, edit rng)` returns a window, and fails if there's none to draw. `index.chance(sampling, source, position)` returns an exact fraction, which has `to_float()`.

| Sampling | What's equally likely |
|-|-|
| `:by_start` | Every legal start, which is one whose whole window is usable. Positions near an edge are covered less often. |
| `:by_position` | Every usable position's being covered. A window may hang over the end of a source or of a usable stretch, and that part is padding. |
| `:around_event(EventId { source, event })` | Every legal start whose window holds the whole event, or lies inside an event that's longer than a window. In a [padded clip](#short-clips), every split of the blanks. |
| `:around_any_event` | Every event that has such a window, and then each of its windows. `window.event` says which it was. |
| `:around_kind("owl")` | The same, among the events of one kind, in all sources. |
| `:background` | Every background start, which is a legal start whose window has no position of an event or its margin. |

An excerpt is `pad_before` blanks, then `data[offset..offset + size]`, then `pad_after` blanks. The three add up to the window size, and only `:by_position` and a padded clip have blanks.

Padded draws include every usable stretch, however short, so scraps can crowd out good data. With windows of 48,000, a clean hour and one second whose every other sample is unusable, 87% of padded draws hold a single sample. **If you don't want scraps in padded draws, mark them unusable.**

| Other calls | |
|-|-|
| `short_sources()` | The sources with no room for a window, each with its longest usable stretch. Only `:by_position` draws from them, unless they're padded clips. |
| `unreachable_events()` | The events that no window can be drawn around. |
| `kinds()` | Each kind, in order of first appearance, with its number of events and how many of those have a window. |
| `sources_without_background()` | The sources with a legal start but no background start, each with its longest run of usable, unbarred positions, if it has any. |
| `start_count()`, `nth_start(n)`, `padded_count()`, `nth_padded(n)`, `background_count()`, `nth_background(n)` | Every window by number, to sweep them all or to choose in your own way. |
| `starts_around(id)` | The numbers of the legal starts around an event. A clip has none, even if it's padded. |
| `source.flaw()`, `source.usable_stretches()` | What's wrong with one source, and its runs of usable positions. The second fails if it has a flaw. |

`Index.new` refuses a window size below 1, a negative margin or length, an empty event, a span that's backward or reaches outside its source, a source that lists kinds but not one for each event, and [more than 2^63 - 1 padded windows](#the-size-limit).

An event that's listed twice counts twice, so it's drawn twice as often. **If you merge labels from several people or tools, remove the repeats first.**

## The size limit
An index holds at most 2^63 - 1 padded windows, which is about 9.2 × 10^18. They're counted even if you never draw with padding. Every usable stretch, however short, has its length plus the window size, less 1, of them. So **all your usable data, plus a window for each usable stretch, has to fit.** In nanoseconds that's 292 years, and there are two ways to reach it:
- **Many long sources.** With windows of a second, a year from each of 292 sensors is accepted, and 293 are refused.
- **Many dropouts, with long windows.** With windows of a day, each scrap between two dropouts counts as a day, so 107,000 of them are too many. A clean year is refused if a second source has 110,000 dropouts a second apart, though it has just 0.3% of the limit in legal starts.

`Index.new` then fails with `:too_many_windows`. To bring the number down, use a coarser unit, mark short stretches unusable, or split the sources among several indexes. In microseconds, the limit is 292,000 years.

## Speed
Indexing, draws and most chances depend on the number of spans, and not on the lengths. With 100,000 recordings, 2 million unusable stretches and a million events of a thousand kinds, indexing took 0.6 s, and a draw or a chance 1 to 3 µs. That run peaked at 550 MB. A million padded clips took no longer.

A chance around any event, around a kind or of a mix also has to add up the events whose windows can cover that position. That's quick if they have the same number of windows: 4 ms for 192,000. But their numbers differ if they have different lengths, or are within a window of an edge or a dropout, and each different number makes the exact fraction longer. **The time depends on how many different numbers there are, and on how many digits they have,** so a finer unit is slower. It grows a little faster than the fraction's length.

These times are for an optimized build, as `stet build` makes. A test or a `--dev` build takes four or five times as long. They're for the first position of a day's log, with windows of an hour, and events spread evenly over its first hour:

| Events | Unit | Digits in the denominator | One chance |
|-:|-|-:|-:|
| 1,000 | nanoseconds | 11,000 | 2 ms |
| 48,000 | nanoseconds | 420,000 | 0.6 s |
| 192,000 | 48 kHz samples | 750,000 | 2 s |
| 192,000 | nanoseconds | 1,600,000 | 3 s |
| 1,000,000 | nanoseconds | 7,500,000 | 30 s |

A kind or a mix that has the same events takes about as long, however many parts it has: 3 to 4 s for the 192,000 in nanoseconds. Printing that fraction takes up to 1 s more, and `to_float()` under 1 ms.

## A balanced training set
This draws a quarter owls, a quarter frogs and half background, however common each call is.

```stet
import random
import audio/random_windows { Index, Part, Source, Span }

fn main() {
  night = Source {
    length: 1000,
    events: [Span { start: 100, end: 130 }, Span.at(500), Span.at(800)],
    kinds: ["owl", "frog", "owl"],
  }

  index = Index.new([night], 50, margin: 20)
  for count in index.kinds() { Console.print("{count}") }
  for barred in index.sources_without_background() { Console.print("{barred}") }

  labels = ["owl", "frog", "background"]
  mix = index.mix([
    Part { sampling: :around_kind("owl"), weight: 1 },
    Part { sampling: :around_kind("frog"), weight: 1 },
    Part { sampling: :background, weight: 2 },
  ])

  var rng = random.new(3)
  for _ in 0..4 {
    drawn = mix.draw(edit rng)
    Console.print("{labels[drawn.part]}: source {drawn.window.source} at {drawn.window.offset}")
  }

  Console.print("the frog is in {mix.chance(0, 500)} of the draws")
}
```
```text
"owl": 2 events, 2 with a window
"frog": 1 event, 1 with a window
background: source 0 at 626
owl: source 0 at 772
frog: source 0 at 486
background: source 0 at 246
the frog is in 1/4 of the draws
```

**Kinds.** `kinds` has one entry for each event: any text, compared exactly, or `none`. Leave it out if no event of that source has a kind.

**Background.** An event `a..b` bars the positions `a - margin..b + margin` of its own source, even across unusable stretches. Every event does, with or without a kind or a window. The margin is 0 unless you give one, and affects nothing but background.

**Mixes.** A part is any way to draw, with a whole-number weight, and a way may be listed twice. `mix.draw` picks a part with the chance weight ÷ total, and then draws in that way. `mix.chance` is exact too.
- `index.mix` refuses a negative weight, and a total of 0 or above 2^63 - 1.
- A part of weight 0 is never picked. If any other has nothing to draw, as with a misspelt kind, every draw and chance fails with an `EmptyPart` that names the first.
- A mix borrows its index, so it can't outlive it. Make it once, outside your loop, since that's when its parts are checked. In the archive above, a mix of all thousand kinds and background took 2 µs for a draw, and 6 µs for a chance.

## Short clips
A clip is a source that's shorter than a window, so by default its events are unreachable. **Turn on `pad_clips` if calls that you want come as short clips,** as rare species from a sound library often do. The sign is that `unreachable_events()` names events in such sources, or that `kinds()` shows few of a kind with a window.

```stet
clip = Source { length: 30, events: [Span { start: 5, end: 20 }], kinds: ["owl"] }
index = Index.new([Source { length: 1000 }, clip], 50, pad_clips: true)
window = index.draw(:around_kind("owl"), edit rng)  // All 30 positions, and 20 blanks.
```
- A window around an event in a clip is the whole clip, with blanks before and after it. A clip of length L has window size − L + 1 such windows, one for each split of the blanks, and they're equally likely.
- The event then counts as any other that has a window, in draws, mixes, chances and `kinds()`. So a seed gives other windows around any event, or around that kind, than it does with the option off.
- **A clip with an unusable position isn't padded,** since each of its windows would include that position. Its events are still reported as unreachable. To use one, trim the clip to its good part first.
- Nothing else changes. A clip has no legal start, gives no background, and is still reported as short. An event in a short stretch of a longer source still has no window.

Leave it off if whatever reads your excerpts can't take blanks. Background never has any, so a model could learn that blanks mean a call. Filling them with background sound, and not silence, avoids that.

## What's proved
These hold for every input and every window size, whether or not clips are padded. The proofs count windows, so "equally likely" and "chance" take it that the `random` package's choices are even and independent. That isn't proved.

**Windows**
- No window crosses into another source or includes an unusable position, however it's drawn. With its blanks, it has the size that you asked for.
- By start, every legal start is equally likely.
- By position, every usable position is equally likely to be covered. There are blanks only where the usable positions run out.
- Around an event, a window holds the whole event, or lies inside a longer one. Every legal start that does so is equally likely.
- With `pad_clips`, a window around an event in a clip that's all usable is the whole clip, and every split of the blanks is equally likely. No other window around an event has blanks.
- Around any event, every event that has a window is equally likely. Around a kind, the same goes for that kind's events, and no other is picked.
- A background window has no blanks, and no position of an event or its margin. Every background start is equally likely.
- A mix picks a part with the chance weight ÷ total, draws in that part's way, and says which part it was.
- `nth_start` and `nth_background` give each of their starts exactly once, in order.
- A draw takes the next random numbers from your generator, and uses none of them twice.

**Chances**
- The chance given for a position, in any way or by a mix, is exactly the chance that one such draw covers it.
- It's in lowest terms by start, by position, of background and around a named event.

**Reports**
- `short_sources()` has exactly the sources with no legal start, each with its longest usable stretch.
- `sources_without_background()` has exactly those with a legal start but no background start, each with its longest usable run outside the events and their margins.
- `unreachable_events()` has exactly the events with no window.
- `kinds()` has every kind, with both of its counts right.
- All four are in the order of the input, with no repeats. Where stretches tie for longest, the first is given.

**Refusals and panics**
- Valid input is accepted if its total length, plus a window for each source and each unusable stretch, is at most 2^63 - 1.
- An invalid source is refused, and the source that's named has the flaw that's named.
- A mix is accepted exactly when no weight is negative, and the total is from 1 to 2^63 - 1.
- A draw is refused exactly when there's no such window. For a mix, that's when a part whose weight isn't 0 has none, and the first such part is named. A refusal leaves your generator as it was.
- A chance is refused exactly when the draw would be, or the position doesn't exist.
- No index or sum in the package goes out of range. Indexing, drawing and the reports don't panic, and a chance can only panic at the check on division below.

**Where the proofs stop:** they rely on the claims of `big`, `random` and std. They say nothing of time, or of running out of memory or stack, though each recursion halves its work, and so is never deep.

**Checked at run time:**
- The arguments of `nth_start`, `nth_padded`, `nth_background`, `Chance.of` and `Span`'s methods. One that's out of range panics.
- The chance around any event, around a kind or of a mix is reduced by greatest common divisors, and finding those isn't proved. So every division by one is checked to leave no remainder, and would panic otherwise.

**Only tested:**
- Real draws come up as often as their chances say.
- The chances around any event, around a kind and of a mix are in lowest terms.
- Input is refused as too large only when its padded windows are over [the limit](#the-size-limit), as the refusal says.
- A seed gives the windows that it did in earlier versions.
- Changing the margin changes nothing but background, and `pad_clips` changes nothing but what involves the events in clips.
- `to_float`, `Span.at`, how a chance is printed, and the wording of some messages.

**The tests:**
- tests/ compares the windows, reports, chances and mixes with a slow model that looks at every position, on generated sources with window sizes up to 9, with and without padded clips. It also compares crowded chances of thousands of digits with a plain sum, and fills generated archives right up to the size limit.
- test/real_size.stet compares every numbered window and every position's chance with a second model, on one set of awkward sources and one of padded clips, at sizes 1,023 and 48,000. It then counts a million draws in each way, by position and by window, and a million of a mix, by position and by part. It also checks that draws spread evenly over a source of 3 × 2^61 positions.
- test/large.stet runs the archive and the million clips above. It also checks that a chance isn't slowed by a million events that can't cover its position, even under a long event, and that a mix isn't slowed by having a thousand kinds, or by a million events of other kinds.
- test/busy_log.sh asks for chances under the 192,000 events above, around any event, around a kind and of three mixes, and allows each 10 s. test/crowds.sh times 20 drawn logs of 96,000 events, and allows each 5 s. Their programs are in timed/.
