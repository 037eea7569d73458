// The exact chance that one draw of a mix covers a position.

part of random_windows

// Returns the chance that one `draw` covers a position.
pub fn Mix.chance(self, source: Int, position: Int) -> Chance fails NoSuchPosition | EmptyPart {
  claim never panics except [chances.divide, "deep recursion"]
  claim fails == (not @index.has_position(source, position) or @has_empty_part())
  claim (fails NoSuchPosition) == not @index.has_position(source, position)
  claim if fails NoSuchPosition { source: named_source, position: named_position } {
    named_source == source and named_position == position
  }

  claim if fails EmptyPart { part, sampling } { @is_first_empty_part(part, sampling) }

  // It's the sum, over all the parts, of each one's chance times its weight, divided by the total.
  spec common = chances.common_denominator(@parts, part => @index.outcomes(part.sampling))
  spec asked = Question { source, position, common }
  claim if succeeds {
    result.equals(
      @parts.sum(part => part.weight * asked.numerator(@index, part.sampling)),
      common.value * total_weight(@parts),
    )
  }

  if not @index.has_position(source, position) { fail NoSuchPosition { source, position } }
  @refuse_empty_part()

  // Reducing a long fraction is the slow step, so the terms of all the ways go into one sum.
  ways = @ways_to_ask(source, position)
  var terms = List<Term>()
  for at, way in ways {
    invariant common.suits_terms(terms)
    invariant common.sum_of_terms(terms) == asked.sum_over(@index, @parts, ways[..at])

    terms.append(@index.terms(way, source, position, @weights[way]))
    proof next_way_adds_its_parts(asked, @index, @parts, ways, at)
  }

  proof other_ways_add_nothing(asked, @index, @parts, ways)
  chances.weighted_mean(terms, @tickets.count())
}

// Lists the mix's ways that may cover a position, each once. A mix of a thousand kinds has few of
// them.
fn Mix.ways_to_ask(self, source: Int, position: Int) -> List<Sampling> {
  require @index.has_position(source, position)
  claim every at, way in result { @weights.has(way) and not result[..at].has(way) }
  claim every way, _ in @weights { result.has(way) or @index.hits(way, source, position) == 0 }

  // Where there are more events than the mix has ways, it's quicker to ask every way.
  covering = @index.windows_covering(source, position)
  near = @index.targets.windows.overlapping(covering, limit: @weights.size)
  if near.size > @weights.size { return @weights.keys() }

  ways = @index.ways_among(near)
  prove every way: Sampling { ways.has(way) or @index.hits(way, source, position) == 0 } by {
    hits_need_a_near_event(@index, near, way, source, position)
  }

  ways.keys().filter(way => @weights.has(way))
}

// Returns the ways to draw that there would be if these were the only events.
fn Index.ways_among(self, near: [EventSpan]) -> Set<Sampling> {
  claim every way: Sampling { result.has(way) or way is :around_event(_) | :around_kind(_) }
  claim every event in near { result.has(:around_event(event.id)) }
  claim every event in near {
    every kind: Text {
      if @is_of_kind(event.id, kind) { result.has(:around_kind(kind)) }
    }
  }

  var ways = Set<Sampling>.of([:by_start, :by_position, :around_any_event, :background])
  for at, event in near {
    invariant every done in near[..at] {
      every kind: Text {
        if @is_of_kind(done.id, kind) { ways.has(:around_kind(kind)) }
      }
    }

    ways.add(:around_event(event.id))
    if kind_of(@sources(), event.id) is some(kind) { ways.add(:around_kind(kind)) }
  }

  ways
}

// A position whose chance is wanted, and the denominator that the parts' chances are added over.
spec data Question { source: Int, position: Int, common: Denominator }

spec fn Question.numerator(self, index: Index, way: Sampling) -> Int {
  @common.numerator_of(index.hits(way, @source, @position), index.outcomes(way))
}

// Adds up the weighted numerators of the parts that draw in one of these ways.
spec fn Question.sum_over(self, index: Index, parts: [Part], ways: [Sampling]) -> Int {
  parts.sum(part => if ways.has(part.sampling) {
    part.weight * @numerator(index, part.sampling)
  } else {
    0
  })
}

proof fn next_way_adds_its_parts(
  asked: Question,
  index: Index,
  parts: [Part],
  ways: [Sampling],
  at: Int,
) {
  require 0 <= at < ways.size and not ways[..at].has(ways[at])
  claim asked.sum_over(index, parts, ways[..at + 1])
    == asked.sum_over(index, parts, ways[..at])
      + weight_of(parts, ways[at]) * asked.numerator(index, ways[at])

  if parts.size > 0 {
    next_way_adds_its_parts(asked, index, parts[..parts.size - 1], ways, at)
  }
}

proof fn other_ways_add_nothing(asked: Question, index: Index, parts: [Part], ways: [Sampling]) {
  require every part in parts {
    ways.has(part.sampling)
      or part.weight == 0
      or index.hits(part.sampling, asked.source, asked.position) == 0
  }

  claim asked.sum_over(index, parts, ways)
    == parts.sum(part => part.weight * asked.numerator(index, part.sampling))

  if parts.size > 0 {
    other_ways_add_nothing(asked, index, parts[..parts.size - 1], ways)
  }
}

proof fn hits_need_a_near_event(
  index: Index,
  near: [EventSpan],
  way: Sampling,
  source: Int,
  position: Int,
) {
  require index.has_position(source, position)
  require every event in index.targets.windows.given {
    near.has(event) == event_spans.overlaps(event.span, index.windows_covering(source, position))
  }

  claim if way is :around_event(id) and index.hits(way, source, position) != 0 {
    any event in near { event.id == id }
  }

  claim if way is :around_kind(kind) and index.hits(way, source, position) != 0 {
    any event in near { index.is_of_kind(event.id, kind) }
  }

  if way is :around_kind(kind) and index.kind_targets.get(kind) is some(targets) {
    prove every event in targets.windows.given {
      index.targets.windows.given.has(event) and index.is_of_kind(event.id, kind)
    }
  }
}
