# Notes

## Open questions about the spec
None.

## Rules that must always hold
1. However it's drawn, no window crosses from one source into another, or includes an unusable position.
2. When drawing by start, every legal start is equally likely.
3. When drawing with padding, every usable position is equally likely to be covered, however near an edge it is.
4. A window that's drawn around an event holds that event, or lies inside one that's longer than a window, and no event is left out without being reported.
5. The chance given for a position, by any way or mix, is exactly the chance that one such draw covers it, in lowest terms, whether or not clips are padded.
6. A source with no room for a window is reported, along with its longest usable stretch, and no other source is.
7. A draw around a kind picks evenly among that kind's events that have a window, whether they're in clips or not, and never picks another event.
8. No background window includes a position of an event or its margin, and every background start is equally likely. The margin affects nothing else.
9. A source that has a legal start but no background start is reported, and no other source is in that report.
10. A mix picks each part with the chance weight ÷ total. If a part whose weight isn't 0 has nothing to draw, every draw and chance of the mix is refused.
11. A caller who uses no kinds, background, mixes or padded clips gets the same windows for the same seed in every version.
12. If clips are padded, a window around an event in a clip that's all usable is the whole clip, and every split of its blanks is equally likely. The option gives those events windows, and changes nothing else.
13. A clip with an unusable position isn't padded, and its events are reported as unreachable, even those that the position doesn't touch.

## Other rules
- Padding goes beside an unusable stretch, just as at a source's ends.
- Padded draws include every usable stretch, however short, even in a source that's reported as having no room.
- A window around an event is at a legal start, and is never padded, unless it's a padded clip. So one unusable position inside an event that fits a window rules that event out.
- A clip is a source that's shorter than a window. A short usable stretch of a longer source isn't one.
- More than 2^63 - 1 padded windows refuses the whole index, even for a caller who never draws with padding. The message says that it's those, how they're counted, and what brings their number down.
- A chance that adds up events takes seconds, and not minutes, even under 192,000 that each have a different number of windows. That goes for any event, a kind and a mix.
- An unusable stretch or an event that reaches outside its source is refused, and not trimmed, since it's probably in the wrong unit or on the wrong source.
- An empty unusable stretch marks nothing. An empty event is refused.
- An event that's listed twice counts as two events.
- A source lists either no kinds, or one entry for each event. Any other number is refused, since the labels have probably slipped.
- The empty text is a kind like any other, and isn't the same as having no kind.
- Asking for the chance of a position outside its source is refused, and that's the reason given even if there's also nothing to draw. An unusable position's chance is 0.
- A mix with bad weights is refused as it's made, naming the first negative weight if it has one. One with an empty part can be made, and refuses its first draw or chance.
- A draw that's refused leaves the generator as it was.
