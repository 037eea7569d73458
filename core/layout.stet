// The usable stretches of all the sources, in one sorted list.

import ./source { Source, Span }

pub data Stretch { source: Size, span: Span }

pub type Layout { pub readonly sources: List<Source>, pub readonly stretches: List<Stretch> }
  claim every source in @sources { source.is_valid() }
  claim every stretch in @stretches {
    stretch.source < @sources.size and @sources[stretch.source].is_stretch(stretch.span)
  }
  claim are_in_order(@stretches)
  claim every number, source in @sources { has_all_of(@stretches, number, source) }

pub fn Layout.new(take sources: List<Source>) -> Layout {
  proved require every source in sources { source.is_valid() }
  claim result.sources == old sources
  claim usable_total(result.stretches) <= (old sources).sum(source => source.length)
  claim result.stretches.size <= (old sources).sum(source => source.unusable.size + 1)

  var stretches = List<Stretch>()
  for number, source in sources {
    invariant every stretch in stretches {
      stretch.source < number and sources[stretch.source].is_stretch(stretch.span)
    }

    invariant are_in_order(stretches)
    invariant usable_total(stretches) <= sources[..number].sum(each => each.length)
    invariant stretches.size <= sources[..number].sum(each => each.unusable.size + 1)

    stretches.append(source.stretches().map(span => Stretch { source: number, span }))
  }

  Layout { sources, stretches }
}

// Returns the layout of what's left once each event has barred its positions and a margin.
pub fn Layout.background(self, margin: Int) -> Layout {
  proved require margin >= 0
  claim result.is_background_of(self, margin)
  claim usable_total(result.stretches) <= @sources.sum(source => source.length)

  Layout.new(@sources.map(source => source.background(margin)))
}

// Returns the place in the list of the stretch that holds a position, or else of the next one.
pub fn Layout.seek(self, source: Int, position: Int) -> Size {
  claim result <= @stretches.size
  claim every at, stretch in @stretches { (at < result) == stretch.is_before(source, position) }

  @stretches.partition_point(stretch => stretch.is_before(source, position))
}

// Returns a source's longest usable stretch, which is the first of any that tie, or none if nothing
// in it is usable.
pub fn Layout.longest_stretch(self, number: Size) -> Span? {
  require number < @sources.size
  spec source = @sources[number]
  claim if result is some(span) { source.is_stretch(span) }
  claim every stretch in @stretches {
    if stretch.source == number { result is some(span) and span.size() >= stretch.span.size() }
  }

  claim every stretch in @stretches {
    if stretch.source == number and result is some(span) and stretch.span.start < span.start {
      stretch.span.size() < span.size()
    }
  }

  own = @stretches[@seek(number, 0)..@seek(number + 1, 0)]
  own.max_by(stretch => stretch.span.size())?.span
}

pub fn Stretch.is_before(self, source: Int, position: Int) -> Bool {
  @source < source or (@source == source and @span.end <= position)
}

pub fn Stretch.has(self, source: Int, position: Int) -> Bool {
  @source == source and @span.has(position)
}

pub spec fn Layout.is_background_of(self, whole: Layout, margin: Int) -> Bool {
  @sources.size == whole.sources.size
    and every number, source in @sources { source.is_background_of(whole.sources[number], margin) }
}

pub spec fn usable_total(stretches: [Stretch]) -> Int {
  stretches.sum(stretch => stretch.span.end - stretch.span.start)
}

spec fn are_in_order(stretches: [Stretch]) -> Bool {
  every j in 0..stretches.size {
    every i in 0..j {
      stretches[i].source < stretches[j].source
        or (stretches[i].source == stretches[j].source
          and stretches[i].span.end < stretches[j].span.start)
    }
  }
}

// Whether each usable position of a source is in one of the stretches.
spec fn has_all_of(stretches: [Stretch], number: Int, source: Source) -> Bool {
  every position in 0..source.length {
    if source.is_usable(position) {
      any stretch in stretches { stretch.source == number and stretch.span.has(position) }
    }
  }
}
