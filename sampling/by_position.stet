// Drawing evenly by covered position. Among the legal starts, a stretch's first position is in just
// one window, while one in the middle is in `window_size` of them. So here a window may hang over
// either end of a stretch, as long as it keeps one position, and the overhang is padding. That puts
// every usable position in exactly `window_size` windows.

part of random_windows

pub fn Index.padded_count(self) -> Int { @catalog.padded.count() }

// Returns the padded window that has this number.
pub fn Index.nth_padded(self, n: Int) -> Window {
  require 0 <= n < @padded_count()
  claim result.size >= 1 and @is_clear(result.source, result.offset, result.size)
  claim result.pad_before >= 0 and result.pad_after >= 0 and result.event is none
  claim result.pad_before + result.size + result.pad_after == @window_size

  // It's only padded on a side where the usable positions have run out.
  claim result.pad_before == 0 or not @is_clear(result.source, result.offset - 1, 1)
  claim result.pad_after == 0 or not @is_clear(result.source, result.offset + result.size, 1)

  // The window's last slot is `step` positions into the stretch, or would be if that went on.
  (block, step) = @catalog.padded.find(n)
  stretch = @catalog.starts.layout.stretches[block]
  first = step - (@window_size - 1)
  last = min(step, stretch.span.size() - 1)
  Window {
    source: stretch.source,
    offset: stretch.span.start + max(first, 0),
    size: last - max(first, 0) + 1,
    pad_before: max(-first, 0),
    pad_after: step - last,
  }
}

// Returns the numbers of the padded windows that cover a position.
fn Index.padded_covering(self, source: Int, position: Int) -> Span {
  claim 0 <= result.start <= result.end <= @padded_count()
  claim result.size() == if @is_clear(source, position, 1) { @window_size } else { 0 }

  block = @catalog.starts.layout.seek(source, position)
  if @catalog.starts.layout.stretches.get(block) is some(stretch)
      and stretch.has(source, position) {
    start = @catalog.padded.bounds[block] + (position - stretch.span.start)
    return Span { start, end: start + @window_size }
  }

  Span { start: 0, end: 0 }
}

// Those windows cover the position, and no others do. It's in a different slot of each.
pub proof fn padding_covers_evenly(index: Index, source: Int, position: Int, n: Int) {
  require 0 <= n < index.padded_count()

  spec window = index.nth_padded(n)
  spec covering = index.padded_covering(source, position)
  claim window.covers(source, position) == covering.has(n)
  claim if covering.has(n) {
    window.pad_before + position - window.offset == covering.end - 1 - n
  }
}

proof fn padded_windows_exist(index: Index) {
  claim (index.padded_count() > 0)
    == any source in 0..index.sources().size { index.has_run(source, 1) }

  if index.padded_count() > 0 {
    spec window = index.nth_padded(0)
    prove index.is_clear(window.source, window.offset, 1)
  }
}
