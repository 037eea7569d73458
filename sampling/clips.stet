// Padding clips, which are sources that are shorter than a window. A window around an event in one
// is the whole clip, with blanks on either side. Those windows are numbered after the legal starts,
// so that an event in a clip has a span of numbers like any other.

part of random_windows

// Returns the numbers of a source's windows, if it's a clip that can be padded. One with an
// unusable position can't, since each of its windows would include that.
fn clip_tickets(
  layout: Layout,
  starts: Tickets,
  padded: Tickets,
  window_size: Int,
  source: Int,
) -> Span? {
  length = (try layout.sources.get(source)).length
  if length >= window_size { return none }

  block = layout.seek(source, 0)
  stretch = try layout.stretches.get(block)
  if stretch.source != source or stretch.span.size() < length { return none }

  // Each stretch is left a number for each of its windows that has padding. That's enough for a
  // clip, and comes to no more than `padded.count()`, so the numbers fit in an Int.
  start = starts.count() + (padded.bounds[block] - starts.bounds[block])
  Span { start, end: start + (window_size - length + 1) }
}

// Returns the numbers of a source's windows, if it's a clip that this index pads.
fn Index.clip_windows(self, source: Int) -> Span? {
  if @pad_clips {
    clip_tickets(@layout, @starts, @padded, @window_size, source)
  } else {
    none
  }
}

// Whether the option is on, and this source is shorter than a window and all usable.
pub spec fn Index.is_padded_clip(self, source: Int) -> Bool {
  @pad_clips and is_clean_clip(@layout.sources, @window_size, source)
}

spec fn is_clean_clip(sources: [Source], window_size: Int, source: Int) -> Bool {
  0 <= source < sources.size
    and 0 < sources[source].length < window_size
    and sources[source].is_clear(0, sources[source].length)
}
