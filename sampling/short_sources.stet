// The report on sources that have no room for a window.

part of random_windows

// `longest` is the source's longest usable stretch, or none if nothing in it is usable.
pub data ShortSource { source: Int, longest: Span? }

ShortSource is Shown {
  fn text(self) -> Text {
    longest = @longest else return "source {@source} has nothing usable"
    "source {@source} has no room for a window: its longest usable stretch is {longest}"
  }
}

// Lists the sources that have no legal start, in order.
pub fn Index.short_sources(self) -> List<ShortSource> {
  claim never panics
  claim every short in result { @is_true_report(short) }
  claim every source in 0..@sources().size {
    @has_room(source) or any short in result { short.source == source }
  }

  claim every j in 0..result.size {
    every i in 0..j { result[i].source < result[j].source }
  }

  var found = List<ShortSource>()
  for source in 0..@sources().size {
    if @report_on(source) is some(short) { found.push(short) }
  }

  found
}

fn Index.report_on(self, source: Size) -> ShortSource? {
  require source < @sources().size
  claim if result is some(short) {
    short.source == source and @is_true_report(short)
  } else {
    @has_room(source)
  }

  longest = @catalog.starts.layout.longest_stretch(source)
  if longest is some(span) and span.size() >= @window_size { return none }
  ShortSource { source, longest }
}

// Whether `size` usable positions follow one another somewhere in a source.
pub spec fn Index.has_run(self, source: Int, size: Int) -> Bool {
  any offset: Int { @is_clear(source, offset, size) }
}

pub spec fn Index.has_room(self, source: Int) -> Bool { @has_run(source, @window_size) }

// The source has no room, the stretch is usable, and none is longer, or as long and earlier.
pub spec fn Index.is_true_report(self, short: ShortSource) -> Bool {
  0 <= short.source < @sources().size
    and not @has_room(short.source)
    and if short.longest is some(span) {
      span.start < span.end
        and @is_clear(short.source, span.start, span.end - span.start)
        and not @has_run(short.source, span.end - span.start + 1)
        and every offset in 0..span.start {
          not @is_clear(short.source, offset, span.end - span.start)
        }
    } else {
      not @has_run(short.source, 1)
    }
}
