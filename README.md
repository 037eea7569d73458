# random_windows
This Stet package cuts random windows of one size from many long sources, such as recordings, sensor logs or documents. You give it each source's length, unusable stretches and marked events. It tells you where to cut, and the exact chance that a draw covers any position. It never sees the data itself.

## Getting started
Add it to a project with `stet add PATH/TO/THIS/FOLDER audio/random_windows`, where `audio` is a scope of your choice. Then describe your sources, make an index of them, and draw from it. To try an example on this page, save it as example.stet in that project, and run `stet run example.stet`.

```stet
import random
import audio/random_windows { Index, Source, Span }

fn main() {
  sources: List<Source> = [
    Source { length: 1000, unusable: [Span { start: 400, end: 450 }], events: [Span.at(700)] },
    Source { length: 60 },
  ]

  index = Index.new(sources, 100)
  for short in index.short_sources() { Console.print("{short}") }
  for id in index.unreachable_events() { Console.print("no window fits event {id}") }

  var rng = random.new(7)
  window = index.draw(:by_start, edit rng)
  Console.print("cut {window.size} from source {window.source} at {window.offset}")

  Console.print("by start: {index.chance(:by_start, 0, 0)}, {index.chance(:by_start, 0, 200)}")
  Console.print("padded: {index.chance(:by_position, 0, 0)}, {index.chance(:by_position, 0, 200)}")
}
```
```text
source 1 has no room for a window: its longest usable stretch is 0..60
cut 100 from source 0 at 675
by start: 1/752, 25/188
padded: 100/1307, 100/1307
```
Sources, events and positions count from 0, and a `Span` leaves out its `end`. Spans may be unsorted, and may overlap. The same input and seed give the same windows.

Your excerpt is the window's `pad_before` blanks, then `data[offset..offset + size]`, and then its `pad_after` blanks. Only a window by position or in a padded clip has blanks.

The demo cuts three short texts, and draws their chances as bars. To see it, run `stet run demo/main.stet` in this folder.

## Ways to draw
`index.draw(way, edit rng)` returns a window, and `index.chance(way, source, position)` returns an exact fraction, which has `to_float()`. Both fail if there's nothing to draw in that way, and `index.is_empty(way)` tells you so beforehand.

| Way | What it draws |
|-|-|
| `:by_start` | It picks evenly among the legal starts, which are those whose whole window is usable. Positions near an edge are covered less often. |
| `:by_position` | It covers every usable position equally often. A window may hang over the end of a source or of a usable stretch, and that part is padded with blanks. |
| `:around_event(EventId { source, event })` | It picks evenly among the legal starts whose window holds the whole event, or lies inside an event that's longer than a window. |
| `:around_any_event` | It picks evenly among the events that have a window, and then draws around that one. `window.event` says which it was. |
| `:around_kind("owl")` | It does the same among the events of one kind, in all sources. |
| `:background` | It picks evenly among the legal starts whose window has no position of an event or its margin. |

**If you don't want scraps in draws by position, mark them unusable.** Those draws include every usable stretch, however short, so scraps can crowd out good data. With windows of 48,000, a clean hour and one second whose every other sample is unusable, 87% of them hold a single sample.

**If you merge labels from several people or tools, remove the repeats first.** An event that's listed twice counts twice, so it's drawn twice as often.

## Kinds, background and mixes
This makes a balanced training set, with a quarter owls, a quarter frogs and half background, however common each call is.

```stet
import random
import audio/random_windows { Index, Part, Source, Span }

fn main() {
  night = Source {
    length: 1000,
    events: [Span { start: 100, end: 130 }, Span.at(500), Span.at(800)],
    kinds: ["owl", "frog", "owl"],
  }

  index = Index.new([night], 50, margin: 20)
  for count in index.kinds() { Console.print("{count}") }
  for barred in index.sources_without_background() { Console.print("{barred}") }

  labels = ["owl", "frog", "background"]
  mix = index.mix([
    Part { sampling: :around_kind("owl"), weight: 1 },
    Part { sampling: :around_kind("frog"), weight: 1 },
    Part { sampling: :background, weight: 2 },
  ])

  var rng = random.new(3)
  for _ in 0..4 {
    drawn = mix.draw(edit rng)
    Console.print("{labels[drawn.part]}: source {drawn.window.source} at {drawn.window.offset}")
  }

  Console.print("the frog is in {mix.chance(0, 500)} of the draws")
}
```
```text
"owl": 2 events, 2 with a window
"frog": 1 event, 1 with a window
background: source 0 at 626
owl: source 0 at 772
frog: source 0 at 486
background: source 0 at 246
the frog is in 1/4 of the draws
```

**Kinds.** A source's `kinds` has one entry for each event, which is either `none` or a text that's compared exactly. Leave it out if no event of that source has a kind.

**Background.** An event `a..b` bars the positions `a - margin..b + margin` of its own source, even across unusable stretches. Every event does, with or without a kind or a window. The margin is 0 unless you give one.

**Mixes.** A part is any way to draw, with a whole-number weight, and a way may be listed twice. `mix.draw` picks a part with the chance weight ÷ total, and then draws in that way. A part of weight 0 is never picked. If any other has nothing to draw, as with a misspelt kind, every draw and chance fails with an `EmptyPart` that names the first. Make a mix once, outside your loop, since that's when its parts are checked. It borrows its index, so it can't outlive it.

## Short clips
A clip is a source that's shorter than a window, so by default its events have no window. **Turn on `pad_clips` if calls that you want come as short clips,** as rare species from a sound library often do. The sign is that `unreachable_events()` names events in such sources, or that `kinds()` shows few of a kind with a window.

```stet
import random
import audio/random_windows { Index, Source, Span }

fn main() {
  clip = Source { length: 30, events: [Span { start: 5, end: 20 }], kinds: ["owl"] }
  index = Index.new([Source { length: 1000 }, clip], 50, pad_clips: true)

  var rng = random.new(1)
  window = index.draw(:around_kind("owl"), edit rng)
  Console.print("{window.pad_before} blanks, {window.size} positions, {window.pad_after} blanks")
  Console.print("it covers the clip's last position: {window.covers(1, 29)}")
}
```
```text
10 blanks, 30 positions, 10 blanks
it covers the clip's last position: true
```
A window around an event in a clip is then the whole clip, with its blanks split at random between the two sides. The event counts like any other that has a window, so a seed gives other windows around any event, or around that kind, than it does with the option off. The clip still has no legal start, gives no background, and is reported as short. A short usable stretch of a longer source isn't a clip.

**A clip with an unusable position isn't padded,** since each of its windows would include that position. Its events stay unreachable. To use one, trim the clip to its good part first.

**Leave the option off if whatever reads your excerpts can't take blanks.** Background never has any, so a model could learn that blanks mean a call. Filling them with background sound, and not silence, avoids that.

## Reports and other calls
| Call | What it does |
|-|-|
| `index.short_sources()` | It lists the sources with no legal start, each with its longest usable stretch. |
| `index.sources_without_background()` | It lists those with a legal start but no background, each with its longest run of usable, unbarred positions. |
| `index.unreachable_events()` | It lists the events that have no window. |
| `index.kinds()` | It lists the kinds, each with its number of events and how many of those have a window. |
| `index.nth_start(n)`, `nth_padded(n)`, `nth_background(n)` | They give each window by number, so that you can sweep them all or choose in your own way. `start_count()`, `padded_count()` and `background_count()` say how many there are. |
| `index.starts_around(id)` | It gives the numbers of the legal starts around an event. |
| `window.covers(source, position)` | It says whether a window includes a position. Blanks cover nothing. |
| `source.flaw()`, `source.usable_stretches()` | They give what's wrong with one source, and its runs of usable positions. The second fails if it has a flaw. |

## What's refused
- `Index.new` refuses a window size below 1, a negative margin or length, an empty event, a span that's backward or reaches outside its source, and a source that lists kinds but not one for each event. It also refuses input that's over the size limit.
- `index.mix` refuses a negative weight, and a total of 0 or above 2^63 - 1.
- A chance is refused for a position that doesn't exist.
- An argument that's out of range panics in `nth_start`, `nth_padded`, `nth_background`, `Chance.of` and `Span`'s methods.

## The size limit
An index holds at most 2^63 - 1 padded windows, which is about 9.2 × 10^18. Those are the windows that `:by_position` chooses among, and they're counted even if you never draw them. Every usable stretch, however short, has its length plus the window size, less 1, of them. So **all your usable data, plus a window for each usable stretch, has to fit.** In nanoseconds that's 292 years, and there are two ways to reach it:
- **Many long sources.** With windows of a second, a year from each of 292 sensors is accepted, and 293 are refused.
- **Many dropouts, with long windows.** With windows of a day, each scrap between two dropouts counts as a day, so 107,000 of them are too many. A clean year is refused if a second source has 110,000 dropouts a second apart, though it has just 0.3% of the limit in legal starts.

`Index.new` then fails with `:too_many_windows`. To bring the number down, use a coarser unit, mark short stretches unusable, or split the sources among several indexes. In microseconds, the limit is 292,000 years.

## Speed
These times are for an optimized build, as `stet build` makes. A test or a `--dev` build takes four or five times as long.

Indexing, draws and most chances depend on the number of spans, and not on the lengths. With 100,000 recordings, 2 million unusable stretches and a million events of a thousand kinds, indexing took 0.6 s, and a draw or a chance 1 to 3 µs. A mix of all those kinds and background took 2 µs for a draw, and 6 µs for a chance. That run peaked at 550 MB. A million padded clips took no longer.

A chance around any event, around a kind or of a mix also has to add up the events whose windows can cover that position. That's quick if they have the same number of windows, and takes 4 ms for 192,000. But their numbers differ if they have different lengths, or are within a window of an edge or a dropout, and each different number makes the exact fraction longer. **The time depends on how many different numbers there are, and on how many digits they have,** so a finer unit is slower. It grows a little faster than the fraction's length.

This table is for the first position of a day's log, with windows of an hour, and events spread evenly over its first hour.

| Events | Unit | Digits in the denominator | One chance |
|-:|-|-:|-:|
| 1,000 | nanoseconds | 11,000 | 2 ms |
| 48,000 | nanoseconds | 420,000 | 0.6 s |
| 192,000 | 48 kHz samples | 750,000 | 2 s |
| 192,000 | nanoseconds | 1,600,000 | 3 s |
| 1,000,000 | nanoseconds | 7,500,000 | 30 s |

A kind or a mix that has the same events takes about as long, however many parts it has: 3 to 4 s for the 192,000 in nanoseconds. Printing that fraction takes up to 1 s more, and `to_float()` under 1 ms.

## What's proved
These hold for every input and every window size, whether or not clips are padded.
- **Windows are safe.** No window crosses into another source or includes an unusable position. With its blanks, it has the size that you asked for. By position, it has blanks only where the usable positions run out, and otherwise only if it holds a whole padded clip.
- **Draws are fair.** Each way draws just the windows that [its row](#ways-to-draw) describes, and as evenly as that says. In a padded clip, the window is the whole clip, and every split of the blanks is equally likely. A mix picks its parts by their weights, and names the one that it picked. A draw takes the next random numbers from your generator, and uses none of them twice.
- **Chances are exact.** The chance given for a position, in any way or by a mix, is the chance that one such draw covers it. By start, by position, of background and around a named event, it's in lowest terms.
- **Reports are complete.** Each of the four lists just what it should, in the order of the input and with no repeats. Where stretches tie for longest, it gives the first. `nth_start` and `nth_background` give each of their starts exactly once, in order.
- **Refusals are right.** An invalid source is refused, and the one that's named has the flaw that's named. Valid input is accepted if its total length, plus a window for each source and each unusable stretch, is at most 2^63 - 1. A mix, a draw or a chance is refused in just the cases given above, and a refused draw leaves your generator as it was.
- **Nothing overflows.** No index or sum goes out of range. Indexing, drawing and the reports don't panic, and a chance can only panic at the check below.

One thing is checked on every call instead. A chance around any event, around a kind or of a mix is reduced by greatest common divisors, and finding those isn't proved. So a division by one panics if it leaves a remainder.

The proofs count windows, so they assume that the `random` package's choices are even and independent. They also rely on the claims of `big`, `random` and std. They say nothing of time, or of running out of memory or stack, though no recursion is deep.

## What's only tested
- Real draws come up as often as their chances say.
- The chances around any event, around a kind and of a mix are in lowest terms.
- Input is refused as too large only when its padded windows are over [the limit](#the-size-limit).
- A seed gives the windows that it did in earlier versions.
- The margin changes nothing but background, and `pad_clips` changes nothing but what involves the events in clips.
- `to_float` and `Span.at` give the right values, and chances and messages are printed as they should be.
- A chance under the 192,000 events above takes at most 10 s, and isn't slowed by a million events that add nothing to it. A mix isn't slowed by having a thousand kinds.

The tests compare the package with two slow models. One checks generated sources with windows of up to 9 positions, and the other checks awkward sources with windows of 1,023 and 48,000. To check everything, run `stet prove --thorough` and then `stet test --thorough --scripts`. AGENTS.md says where each kind of test is.
