// The stretches of all the sources that windows can be cut from, in one sorted list.

import ./source { Source, Span }

pub data Stretch { source: Size, span: Span }

pub type Layout { pub readonly stretches: List<Stretch> }
  claim every stretch in @stretches { 0 <= stretch.span.start < stretch.span.end }
  claim are_sorted_and_apart(@stretches)

// Lays out the usable positions. With a margin, it leaves out those that an event bars, which gives
// the background.
pub fn Layout.new(sources: [Source], margin: Int? = none) -> Layout {
  proved require (margin else 0) >= 0 and every source in sources { source.is_valid() }
  claim result.is_of(sources, margin)
  claim usable_total(result.stretches) <= sources.sum(source => source.length)
  claim if margin is none {
    result.stretches.size <= sources.sum(source => source.unusable.size + 1)
  }

  var stretches = List<Stretch>()
  for number, source in sources {
    invariant every stretch in stretches {
      stretch.source < number and is_whole_run(sources[stretch.source], stretch.span, margin)
    }

    invariant usable_total(stretches) <= sources[..number].sum(each => each.length)
    invariant if margin is none {
      stretches.size <= sources[..number].sum(each => each.unusable.size + 1)
    }

    spans = if margin is some(width) {
      source.background(width).stretches()
    } else {
      source.stretches()
    }

    stretches.append(spans.map(span => Stretch { source: number, span }))
  }

  Layout { stretches }
}

// Returns the place in the list of the stretch that holds a position, or else of the next one.
pub fn Layout.seek(self, source: Int, position: Int) -> Size {
  claim result <= @stretches.size
  claim every at, stretch in @stretches { (at < result) == stretch.is_before(source, position) }

  @stretches.partition_point(stretch => stretch.is_before(source, position))
}

// Returns a source's longest stretch, which is the first of any that tie, or none if it has none.
pub fn Layout.longest_stretch(self, number: Size) -> Span? {
  claim if result is some(span) { @stretches.has(Stretch { source: number, span }) }
  claim every stretch in @stretches {
    if stretch.source == number { result is some(span) and span.size() >= stretch.span.size() }
  }

  claim every stretch in @stretches {
    if stretch.source == number and result is some(span) and stretch.span.start < span.start {
      stretch.span.size() < span.size()
    }
  }

  own = @stretches[@seek(number, 0)..@seek(number + 1, 0)]
  own.max_by(stretch => stretch.span.size())?.span
}

pub fn Stretch.is_before(self, source: Int, position: Int) -> Bool {
  @source < source or (@source == source and @span.end <= position)
}

pub fn Stretch.has(self, source: Int, position: Int) -> Bool {
  @source == source and @span.has(position)
}

// Whether its stretches are the runs of the sources' open positions, and it has all of them.
pub spec fn Layout.is_of(self, sources: [Source], margin: Int?) -> Bool {
  (every stretch in @stretches {
    stretch.source < sources.size and is_whole_run(sources[stretch.source], stretch.span, margin)
  }) and every number, source in sources { has_all_of(@stretches, number, source, margin) }
}

// Whether a position is usable and, if there's a margin, isn't barred.
spec fn is_open(source: Source, position: Int, margin: Int?) -> Bool {
  source.is_usable(position) and not (margin is some(width) and source.is_barred(position, width))
}

spec fn is_run(source: Source, offset: Int, size: Int, margin: Int?) -> Bool {
  every position in offset..offset + size { is_open(source, position, margin) }
}

// Whether the span is all open, and no run is longer, or as long and earlier. If there's no span,
// no position is open.
pub spec fn is_longest_run(source: Source, longest: Span?, margin: Int?) -> Bool {
  span = longest else return not any offset: Int { is_run(source, offset, 1, margin) }
  size = span.end - span.start
  size > 0
    and is_run(source, span.start, size, margin)
    and not (any offset: Int { is_run(source, offset, size + 1, margin) })
    and every offset in 0..span.start { not is_run(source, offset, size, margin) }
}

// Whether a span is a run of open positions that can't be made longer at either end.
spec fn is_whole_run(source: Source, span: Span, margin: Int?) -> Bool {
  0 <= span.start < span.end <= source.length
    and is_run(source, span.start, span.end - span.start, margin)
    and not is_open(source, span.start - 1, margin)
    and not is_open(source, span.end, margin)
}

pub spec fn usable_total(stretches: [Stretch]) -> Int {
  stretches.sum(stretch => stretch.span.end - stretch.span.start)
}

// Whether the stretches rise by source and then by position, and no two of them touch.
spec fn are_sorted_and_apart(stretches: [Stretch]) -> Bool {
  every j in 0..stretches.size {
    every i in 0..j {
      stretches[i].source < stretches[j].source
        or (stretches[i].source == stretches[j].source
          and stretches[i].span.end < stretches[j].span.start)
    }
  }
}

// Whether each open position of a source is in one of the stretches.
spec fn has_all_of(stretches: [Stretch], number: Int, source: Source, margin: Int?) -> Bool {
  every position in 0..source.length {
    if is_open(source, position, margin) {
      any stretch in stretches { stretch.source == number and stretch.span.has(position) }
    }
  }
}

pub proof fn longest_stretch_is_right(
  layout: Layout,
  sources: [Source],
  margin: Int?,
  number: Int,
) {
  require layout.is_of(sources, margin) and 0 <= number < sources.size
  claim is_longest_run(sources[number], layout.longest_stretch(number), margin)
}
