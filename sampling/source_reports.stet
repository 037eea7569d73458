// The two reports on sources: those with no room for a window, and those with room for one, but not
// for a background window.

part of random_windows

// `longest` is the source's longest usable stretch, or none if nothing in it is usable.
pub data ShortSource { source: Int, longest: Span? }

ShortSource is Shown {
  fn text(self) -> Text {
    longest = @longest else return "source {@source} has nothing usable"
    "source {@source} has no room for a window: its longest usable stretch is {longest}"
  }
}

// `longest` is the source's longest run of usable, unbarred positions, or none if it has none.
pub data BarredSource { source: Int, longest: Span? }

BarredSource is Shown {
  fn text(self) -> Text {
    longest = @longest else return "source {@source} has nothing usable away from its events"
    "source {@source} has no room for a background window: its longest run away from events is {longest}"
  }
}

// Lists the sources that have no legal start, in order.
pub fn Index.short_sources(self) -> List<ShortSource> {
  claim never panics
  claim every short in result { @is_true_short_report(short) }
  claim every source in 0..@sources().size {
    @has_room(source) or any short in result { short.source == source }
  }

  claim every j in 0..result.size {
    every i in 0..j { result[i].source < result[j].source }
  }

  var found = List<ShortSource>()
  for source in 0..@sources().size {
    proof shortage_is_right(self, source)
    if @catalog.starts.shortage(source) is some(short) { found.push(short) }
  }

  found
}

// Lists the sources that have a legal start but no background start, in order.
pub fn Index.sources_without_background(self) -> List<BarredSource> {
  claim never panics
  claim every barred in result { @is_true_background_report(barred) }
  claim every source in 0..@sources().size {
    if @lacks_background(source) {
      any barred in result { barred.source == source }
    }
  }

  claim every j in 0..result.size {
    every i in 0..j { result[i].source < result[j].source }
  }

  var found = List<BarredSource>()
  for source in 0..@sources().size {
    proof shortage_is_right(self, source)
    proof background_shortage_is_right(self, source)
    if @catalog.starts.shortage(source) is none and @background.shortage(source) is some(short) {
      found.push(BarredSource { source, longest: short.longest })
    }
  }

  found
}

// Returns a source's longest stretch, as a report, if it has none of these starts.
fn Starts.shortage(self, source: Size) -> ShortSource? {
  longest = @layout.longest_stretch(source)
  if longest is some(span) and span.size() >= @window_size { return none }
  ShortSource { source, longest }
}

// Whether `size` usable positions follow one another somewhere in a source.
pub spec fn Index.has_run(self, source: Int, size: Int) -> Bool {
  any offset: Int { @is_clear(source, offset, size) }
}

pub spec fn Index.has_room(self, source: Int) -> Bool { @has_run(source, @window_size) }

pub spec fn Index.lacks_background(self, source: Int) -> Bool {
  @has_room(source) and not @has_background_run(source, @window_size)
}

// Whether the source has no room, and the report gives its longest usable run.
pub spec fn Index.is_true_short_report(self, short: ShortSource) -> Bool {
  0 <= short.source < @sources().size
    and not @has_room(short.source)
    and is_longest_run(@sources()[short.source], short.longest, margin: none)
}

// This is the old name of `is_true_short_report`, which a caller's claims may use.
pub spec fn Index.is_true_report(self, short: ShortSource) -> Bool { @is_true_short_report(short) }

// Whether the source lacks background, and the report gives its longest usable, unbarred run.
pub spec fn Index.is_true_background_report(self, barred: BarredSource) -> Bool {
  0 <= barred.source < @sources().size
    and @lacks_background(barred.source)
    and is_longest_run(@sources()[barred.source], barred.longest, @margin)
}

proof fn shortage_is_right(index: Index, source: Int) {
  require 0 <= source < index.sources().size
  claim if index.catalog.starts.shortage(source) is some(short) {
    short.source == source and index.is_true_short_report(short)
  } else {
    index.has_room(source)
  }

  spec layout = index.catalog.starts.layout
  longest_stretch_is_right(layout, index.sources(), none, source)
  if layout.longest_stretch(source) is some(span) and span.size() >= index.window_size {
    prove index.is_clear(source, span.start, index.window_size)
  }
}

proof fn background_shortage_is_right(index: Index, source: Int) {
  require 0 <= source < index.sources().size
  claim if index.background.shortage(source) is some(short) {
    not index.has_background_run(source, index.window_size)
      and is_longest_run(index.sources()[source], short.longest, index.margin)
  } else {
    index.has_background_run(source, index.window_size)
  }

  spec layout = index.background.layout
  longest_stretch_is_right(layout, index.sources(), index.margin, source)
  if layout.longest_stretch(source) is some(span) and span.size() >= index.window_size {
    prove index.is_background(source, span.start, index.window_size)
  }
}
