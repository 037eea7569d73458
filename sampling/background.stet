// Drawing background, which is what's usable and clear of every event and its margin. It has its
// own layout, which leaves out the barred positions, and its own starts in that layout.

part of random_windows

pub fn Index.background_count(self) -> Int { @background.count() }

// Returns the window at the background start that has this number. They're numbered from 0, by
// source and then by offset.
pub fn Index.nth_background(self, n: Int) -> Window {
  require 0 <= n < @background_count()
  claim result.size == @window_size and @is_background(result.source, result.offset, @window_size)
  claim result.pad_before == 0 and result.pad_after == 0 and result.event is none

  // A whole margin lies between the window and each event of its source.
  claim every event in @sources()[result.source].events {
    result.offset - event.end >= @margin or event.start - (result.offset + result.size) >= @margin
  } by {
    background_keeps_its_distance(self, result.source, result.offset, event)
  }

  @background.nth(n)
}

// Whether `size` positions from `offset` on are all inside one source, usable and unbarred.
pub spec fn Index.is_background(self, source: Int, offset: Int, size: Int) -> Bool {
  @is_clear(source, offset, size) and every position in offset..offset + size {
    not @sources()[source].is_barred(position, @margin)
  }
}

pub spec fn Index.has_background_run(self, source: Int, size: Int) -> Bool {
  any offset: Int { @is_background(source, offset, size) }
}

// No background start has two numbers.
pub proof fn background_starts_are_distinct(index: Index, m: Int, n: Int) {
  require 0 <= m < n < index.background_count()

  spec a = index.nth_background(m)
  spec b = index.nth_background(n)
  claim a.source < b.source or (a.source == b.source and a.offset < b.offset)
}

// Every background start has a number.
pub proof fn no_background_is_missed(index: Index, source: Int, offset: Int) {
  require index.is_background(source, offset, index.window_size)

  spec n = index.background.before(source, offset)
  claim 0 <= n < index.background_count()
  claim index.nth_background(n).source == source and index.nth_background(n).offset == offset
}

// `Starts.covering` has the background starts whose windows cover the position, and no others.
pub proof fn background_covering_is_right(index: Index, source: Int, position: Int, n: Int) {
  require index.has_position(source, position) and 0 <= n < index.background_count()

  claim index.background.covering(source, position).has(n)
    == index.nth_background(n).covers(source, position)
}

proof fn background_exists(index: Index) {
  claim (index.background_count() > 0)
    == any source in 0..index.sources().size { index.has_background_run(source, index.window_size) }

  prove every source: Int {
    every offset: Int {
      if index.is_background(source, offset, index.window_size) { index.background_count() > 0 }
    }
  }

  if index.background_count() > 0 {
    prove index.has_background_run(index.nth_background(0).source, index.window_size)
  }
}

proof fn background_keeps_its_distance(index: Index, source: Int, offset: Int, event: Span) {
  require index.is_background(source, offset, index.window_size)
  require index.sources()[source].events.has(event)
  claim offset - event.end >= index.margin
    or event.start - (offset + index.window_size) >= index.margin

  // If they were any closer, this position would be in both.
  spec position = max(offset, event.start - index.margin)
  prove if position < offset + index.window_size {
    not index.sources()[source].is_barred(position, index.margin)
  }
}
