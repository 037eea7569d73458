// Padding clips, which are sources that are shorter than a window. A window around an event in one
// is the whole clip, with blanks on either side. Those windows are numbered after the legal starts,
// so that an event in a clip has a span of numbers like any other.

part of random_windows

// Counts the ways to split a clip's blanks. Any other source has none, and nor does a clip with an
// unusable position, since each of its windows would include that.
fn split_count(source: Source, window_size: Int) -> Int {
  claim if source.is_valid() {
    result == if is_clean_clip(source, window_size) { window_size - source.length + 1 } else { 0 }
  }

  prove every bad in source.unusable { bad.start >= bad.end or not source.is_usable(bad.start) }
  is_clean = source.unusable.all(bad => bad.start == bad.end)
  if 0 < source.length < window_size and is_clean { window_size - source.length + 1 } else { 0 }
}

// Gives each source a ticket for each of its splits. They always fit, so this is never none.
fn Catalog.number_clips(self) -> Tickets? {
  claim result is some(clips) and @are_clip_tickets(clips)

  proof splits_fit(self, @sources.size)
  Tickets.of_weights(@sources.map(source => split_count(source, @starts.window_size)))
}

// Returns the numbers of a source's windows, if it's a padded clip.
fn Catalog.clip_windows(self, source: Int) -> Span? {
  claim (result is not none)
    == (@clips is not none
      and @sources.get(source) is some(found)
      and is_clean_clip(found, @starts.window_size))
  claim if result is some(span) {
    span.start >= @starts.count()
      and span.end - span.start == @starts.window_size - @sources[source].length + 1
  }

  clips = try @clips
  first = try clips.bounds.get(source)
  end = try clips.bounds.get(source + 1)
  if first == end { return none }
  Span { start: @starts.count() + first, end: @starts.count() + end }
}

// Whether each source has a ticket for each split, and an Int can number them after the starts.
spec fn Catalog.are_clip_tickets(self, clips: Tickets) -> Bool {
  clips.bounds.size == @sources.size + 1
    and @starts.count() + clips.count() <= Int.max_value()
    and every number, source in @sources {
      clips.bounds[number + 1] - clips.bounds[number] == split_count(source, @starts.window_size)
    }
}

// Whether the option is on, and this source is shorter than a window and all usable.
pub spec fn Index.is_padded_clip(self, source: Int) -> Bool {
  @pad_clips and 0 <= source < @sources().size and is_clean_clip(@sources()[source], @window_size)
}

spec fn is_clean_clip(source: Source, window_size: Int) -> Bool {
  0 < source.length < window_size and source.is_clear(0, source.length)
}

// An event in a padded clip has one window for each split of the blanks, and no legal start.
pub proof fn no_split_is_missed(index: Index, id: EventId, blanks_before: Int) {
  require index.has_event(id) and index.is_padded_clip(id.source)

  spec blanks = index.window_size - index.sources()[id.source].length
  claim index.catalog.windows_around(id).size() == blanks + 1
    and index.starts_around(id).size() == 0
  claim if 0 <= blanks_before <= blanks {
    index.nth_around(id, blanks_before).pad_before == blanks_before
  }
}

// Any other event has just the windows at its legal starts.
pub proof fn only_clips_gain_windows(index: Index, id: EventId) {
  require not index.is_padded_clip(id.source)
  claim index.catalog.windows_around(id) == index.starts_around(id)
}

// No two clips share a number.
proof fn clips_are_apart(index: Index, earlier: Int, later: Int) {
  require earlier < later
  claim if index.catalog.clip_windows(earlier) is some(a)
      and index.catalog.clip_windows(later) is some(b) {
    a.end <= b.start
  }
}

// Each of a clip's splits is a padded window that isn't a legal start. So the first sources have
// no more splits and legal starts than padded windows.
proof fn splits_fit(catalog: Catalog, count: Int) {
  require 0 <= count <= catalog.sources.size
  decreases count

  spec end = catalog.starts.layout.seek(count, 0)
  claim catalog.sources[..count].sum(source => split_count(source, catalog.starts.window_size))
    <= catalog.padded.bounds[end] - catalog.starts.tickets.bounds[end]

  if count > 0 {
    spec first = catalog.starts.layout.seek(count - 1, 0)
    splits_fit(catalog, count - 1)
    if first < end { padding_adds_up(catalog, first + 1, end) }
  }
}

// Any run of stretches has at least as many padded windows as legal starts.
proof fn padding_adds_up(catalog: Catalog, first: Int, end: Int) {
  require 0 <= first <= end <= catalog.starts.layout.stretches.size
  decreases end - first
  claim catalog.padded.bounds[end] - catalog.padded.bounds[first]
    >= catalog.starts.tickets.bounds[end] - catalog.starts.tickets.bounds[first]

  if first < end { padding_adds_up(catalog, first, end - 1) }
}
