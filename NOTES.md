# Notes

## Open questions about the spec
None.

## Rules that must always hold
1. However it's drawn, no window crosses from one source into another, or includes an unusable position.
2. When drawing by start, every legal start is equally likely.
3. When drawing by position, every usable position is equally likely to be covered, however near an edge it is.
4. A window around an event holds that event, or lies inside one that's longer than a window. An event that has no such window is reported.
5. If clips are padded, a window around an event in a clip is the whole clip, and every split of its blanks is equally likely. But a clip with an unusable position isn't padded, so all its events are reported, even those that the position doesn't touch.
6. A draw around a kind picks evenly among that kind's events that have a window, and never picks another event.
7. No background window includes a position of an event or its margin, and every background start is equally likely.
8. A mix picks each part with the chance weight ÷ total. If a part whose weight isn't 0 has nothing to draw, every draw and chance of the mix is refused.
9. The chance given for a position, by any way or mix, is exactly the chance that one such draw covers it, in lowest terms.
10. One report has exactly the sources with no legal start, each with its longest usable stretch. Another has exactly those with a legal start but no background start.
11. A seed gives the same windows in every version, for a caller who uses no kinds, background, mixes or padded clips.

## Other rules
- One unusable position inside an event that fits a window leaves that event with no window.
- An empty unusable stretch marks nothing.
- The empty text is a kind like any other, and isn't the same as having no kind.
- If a chance is asked for a position outside its source, that's the reason given for refusing it, even if there's also nothing to draw. An unusable position isn't refused, and its chance is 0.
- A mix that has negative weights is refused by naming the first of them, whatever its total is.
