// The sources and their windows, by number. An index makes this first, and then uses it to find out
// which events have a window.

part of random_windows

type Catalog { window_size: Int, pad_clips: Bool, layout: Layout, starts: Tickets, padded: Tickets }
  claim @window_size >= 1
  claim @starts.are_for(@layout.stretches, 1 - @window_size)
  claim @padded.are_for(@layout.stretches, @window_size - 1)

// Returns none if there are more padded windows than an Int can count.
fn Catalog.new(take sources: List<Source>, window_size: Int, pad_clips: Bool) -> Catalog? {
  proved require window_size >= 1 and every source in sources { source.is_valid() }

  // Every legal start is a padded window too, so either way there are too many of those.
  layout = Layout.new(sources)
  starts = try Tickets.of(layout.stretches, 1 - window_size)
  padded = try Tickets.of(layout.stretches, window_size - 1)
  Catalog { window_size, pad_clips, layout, starts, padded }
}
