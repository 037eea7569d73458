# Notes

## Open questions about the spec
- **Does padding also go beside an unusable stretch?** We say yes. The positions there are neglected just as those at a source's ends are, so nothing else would be even.
- **Is a source with no room for a window left out of padded draws?** We say no, since "evenly by covered position" means every usable position. It's still reported. The price is that scraps can crowd out good data: with windows of 48,000, a clean hour and one second whose every other sample is unusable, 87% of padded draws hold a single sample. Leaving out stretches shorter than a window would end that, and they'd never be covered.
- **What is "around an event"?** The caller names an event, or we pick one, each as likely as any other. Then we pick one of the legal starts whose window holds all of it. If the event is longer than a window, the window lies inside it. These windows are never padded, and an event that has none is reported. So one unusable position inside an event that fits a window rules that event out.
- **Should too many padded windows stop the other ways to draw?** We say yes: `Index.new` refuses more than 2^63 - 1 of them, even if the caller only draws by start or wants the short sources. A window size of `Int.max_value()` does that, and so does an hour in nanoseconds with 2.6 million stretches. The alternative is to refuse only the padded calls, each of which could then fail in a new way.

## Rules that must always hold
1. No window crosses from one source into another, or includes an unusable position.
2. When drawing by start, every legal start is equally likely.
3. When drawing with padding, every usable position is equally likely to be covered, however near an edge it is.
4. A window that's drawn around an event holds that event, or lies inside one that's longer than a window, and no event is left out without being reported.
5. The chance given for a position is exactly the chance that one draw covers it.
6. A source with no room for a window is reported, along with its longest usable stretch, and no other source is.

## Other rules
- An unusable stretch or an event that reaches outside its source is refused, and not trimmed, since it's probably in the wrong unit or on the wrong source.
- An empty unusable stretch marks nothing. An empty event is refused.
- An event that's listed twice counts as two events.
- Asking for the chance of a position outside its source is refused. An unusable position's chance is 0.
- A draw that's refused leaves the generator as it was.
