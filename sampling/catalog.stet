// The sources and their windows, by number. An index makes this first, and then uses it to find out
// which events have a window.

part of random_windows

type Catalog {
  window_size: Int,
  layout: Layout,
  starts: Tickets,
  padded: Tickets,
  clips: Tickets? = none,  // If clips are padded, this has a block for each source.
}
  claim @window_size >= 1
  claim @starts.are_for(@layout.stretches, 1 - @window_size)
  claim @padded.are_for(@layout.stretches, @window_size - 1)
  claim if @clips is some(clips) { @are_clip_tickets(clips) }

// Returns none if there are more padded windows than an Int can count.
fn Catalog.new(take sources: List<Source>, window_size: Int, pad_clips: Bool) -> Catalog? {
  proved require window_size >= 1 and every source in sources { source.is_valid() }

  // Every legal start is a padded window too, so either way there are too many of those.
  layout = Layout.new(sources)
  starts = try Tickets.of(layout.stretches, 1 - window_size)
  padded = try Tickets.of(layout.stretches, window_size - 1)
  var catalog = Catalog { window_size, layout, starts, padded }
  if pad_clips { catalog.clips = catalog.number_clips() }
  catalog
}
