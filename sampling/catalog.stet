// The sources and their windows, by number. An index makes this first, and then uses it to find out
// which events have a window.

part of random_windows

type Catalog {
  sources: List<Source>,
  starts: Starts,
  padded: Tickets,
  clips: Tickets? = none,  // If clips are padded, this has a block for each source.
}
  claim every source in @sources { source.is_valid() }
  claim @starts.layout.is_of(@sources, margin: none)
  claim @padded.are_for(@starts.layout.stretches, @starts.window_size - 1)
  claim if @clips is some(clips) { @are_clip_tickets(clips) }

// Returns none if there are more padded windows than an Int can count.
fn Catalog.new(take sources: List<Source>, window_size: Int, pad_clips: Bool) -> Catalog? {
  proved require window_size >= 1 and every source in sources { source.is_valid() }

  // Every legal start is a padded window too, so either way there are too many of those.
  starts = try Starts.of(Layout.new(sources), window_size)
  padded = try Tickets.of(starts.layout.stretches, window_size - 1)
  var catalog = Catalog { sources, starts, padded }
  if pad_clips { catalog.clips = catalog.number_clips() }
  catalog
}
