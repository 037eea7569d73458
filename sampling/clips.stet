// Padding clips, which are sources that are shorter than a window. A window around an event in one
// is the whole clip, with blanks on either side. Those windows are numbered after the legal starts,
// so that an event in a clip has a span of numbers like any other.

part of random_windows

// Returns the numbers of a source's windows, if it's a padded clip. One with an unusable position
// isn't padded, since each of its windows would include that.
fn Catalog.clip_windows(self, source: Int) -> Span? {
  claim (result is not none)
    == (@pad_clips and is_clean_clip(@layout.sources, @window_size, source))
  claim if result is some(span) {
    span.start >= @starts.count()
      and span.end - span.start == @window_size - @layout.sources[source].length + 1
  }

  if not @pad_clips { return none }
  length = (try @layout.sources.get(source)).length
  if length >= @window_size { return none }

  block = @layout.seek(source, 0)
  stretch = try @layout.stretches.get(block)
  if stretch.source != source or stretch.span.size() < length { return none }

  // Each stretch is left a number for each of its windows that has padding. That's enough for a
  // clip, and comes to no more than `padded.count()`, so the numbers fit in an Int.
  proof padding_adds_up(self, 0, block)
  proof padding_adds_up(self, block + 1, @layout.stretches.size)
  start = @starts.count() + (@padded.bounds[block] - @starts.bounds[block])
  Span { start, end: start + (@window_size - length + 1) }
}

// Whether the option is on, and this source is shorter than a window and all usable.
pub spec fn Index.is_padded_clip(self, source: Int) -> Bool {
  @pad_clips and is_clean_clip(@sources(), @window_size, source)
}

spec fn is_clean_clip(sources: [Source], window_size: Int, source: Int) -> Bool {
  0 <= source < sources.size
    and 0 < sources[source].length < window_size
    and sources[source].is_clear(0, sources[source].length)
}

// An event in a padded clip has one window for each split of the blanks, and no legal start.
pub proof fn no_split_is_missed(index: Index, id: EventId, blanks_before: Int) {
  require index.has_event(id) and index.is_padded_clip(id.source)

  spec blanks = index.window_size - index.sources()[id.source].length
  claim index.catalog.windows_around(id).size() == blanks + 1
    and index.starts_around(id).size() == 0
  claim if 0 <= blanks_before <= blanks {
    index.nth_around(id, blanks_before).pad_before == blanks_before
  }
}

// Any other event has just the windows at its legal starts.
pub proof fn only_clips_gain_windows(index: Index, id: EventId) {
  require not index.is_padded_clip(id.source)
  claim index.catalog.windows_around(id) == index.starts_around(id)
}

// No two clips share a number.
proof fn clips_are_apart(index: Index, earlier: Int, later: Int) {
  require earlier < later
  claim if index.catalog.clip_windows(earlier) is some(a)
      and index.catalog.clip_windows(later) is some(b) {
    a.end <= b.start
  }

  if index.is_padded_clip(earlier) and index.is_padded_clip(later) {
    spec first = index.catalog.layout.seek(earlier, 0) + 1
    spec end = index.catalog.layout.seek(later, 0)
    padding_adds_up(index.catalog, first, end)
  }
}

// Any run of stretches has at least as many padded windows as legal starts.
proof fn padding_adds_up(catalog: Catalog, first: Int, end: Int) {
  require 0 <= first <= end <= catalog.layout.stretches.size
  decreases end - first
  claim catalog.padded.bounds[end] - catalog.padded.bounds[first]
    >= catalog.starts.bounds[end] - catalog.starts.bounds[first]

  if first < end { padding_adds_up(catalog, first, end - 1) }
}
