// Drawing background, which is what's usable and clear of every event and its margin. It has its
// own layout, in which the barred positions are unusable, and its starts are that layout's legal
// starts.

part of random_windows

pub fn Index.background_count(self) -> Int { @background_starts.count() }

// Returns the window at the background start that has this number. They're numbered from 0, by
// source and then by offset.
pub fn Index.nth_background(self, n: Int) -> Window {
  require 0 <= n < @background_count()

  (block, step) = @background_starts.find(n)
  stretch = @background.stretches[block]
  Window { source: stretch.source, offset: stretch.span.start + step, size: @window_size }
}

// Returns the numbers of the background starts whose windows cover a position.
fn Index.background_covering(self, source: Int, position: Int) -> Span {
  require @has_position(source, position)

  @background_starts.between(@background, source, position - (@window_size - 1), position)
}

// `longest` is the source's longest run of usable, unbarred positions, or none if it has none.
pub data BarredSource { source: Int, longest: Span? }

BarredSource is Shown {
  fn text(self) -> Text {
    longest = @longest else return "source {@source} has nothing usable away from its events"
    "source {@source} has no room for a background window: its longest run away from events is {longest}"
  }
}

// Lists the sources that have a legal start but no background start, in order.
pub fn Index.sources_without_background(self) -> List<BarredSource> {
  var found = List<BarredSource>()
  for source in 0..@layout.sources.size {
    if @background_report_on(source) is some(barred) { found.push(barred) }
  }

  found
}

fn Index.background_report_on(self, source: Size) -> BarredSource? {
  require source < @layout.sources.size

  if @report_on(source) is not none { return none }
  longest = @background.longest_stretch(source)
  if longest is some(span) and span.size() >= @window_size { return none }
  BarredSource { source, longest }
}

// Whether `size` positions from `offset` on are all inside one source, usable and unbarred.
pub spec fn Index.is_background(self, source: Int, offset: Int, size: Int) -> Bool {
  @is_clear(source, offset, size) and every position in offset..offset + size {
    not @layout.sources[source].is_barred(position, @margin)
  }
}

pub spec fn Index.has_background_run(self, source: Int, size: Int) -> Bool {
  any offset: Int { @is_background(source, offset, size) }
}
