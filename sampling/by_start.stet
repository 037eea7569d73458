// Drawing evenly by start. A start is legal if a whole window from there is usable.

part of random_windows

pub fn Index.start_count(self) -> Int { @catalog.starts.count() }

// Returns the window at the legal start that has this number. They're numbered from 0, by source
// and then by offset.
pub fn Index.nth_start(self, n: Int) -> Window {
  require 0 <= n < @start_count()
  claim result.size == @window_size and @is_clear(result.source, result.offset, @window_size)
  claim result.pad_before == 0 and result.pad_after == 0 and result.event is none

  @catalog.starts.nth(n)
}

// No start has two numbers.
pub proof fn starts_are_distinct(index: Index, m: Int, n: Int) {
  require 0 <= m < n < index.start_count()

  spec a = index.nth_start(m)
  spec b = index.nth_start(n)
  claim a.source < b.source or (a.source == b.source and a.offset < b.offset)
}

// The starts that `Starts.before` counts are the ones that come before that place.
pub proof fn starts_are_counted(index: Index, source: Int, offset: Int, n: Int) {
  require 0 <= n < index.start_count()

  spec window = index.nth_start(n)
  claim (n < index.catalog.starts.before(source, offset))
    == (window.source < source or (window.source == source and window.offset < offset))
}

// Every legal start has a number.
pub proof fn no_start_is_missed(index: Index, source: Int, offset: Int) {
  require index.is_clear(source, offset, index.window_size)

  spec n = index.catalog.starts.before(source, offset)
  claim 0 <= n < index.start_count()
  claim index.nth_start(n).source == source and index.nth_start(n).offset == offset
}

proof fn starts_exist(index: Index) {
  claim (index.start_count() > 0)
    == any source in 0..index.sources().size { index.has_room(source) }

  if index.start_count() > 0 { prove index.has_room(index.nth_start(0).source) }
}
