// The exact chance that one draw covers a position.

part of random_windows

pub data NoSuchPosition { source: Int, position: Int }

NoSuchPosition is Shown {
  fn text(self) -> Text { "there's no position {@position} in source {@source}" }
}

// Returns the chance that one `draw` with this sampling covers a position. Padding covers nothing.
pub fn Index.chance(self, sampling: Sampling, source: Int, position: Int) -> Chance
    fails NoSuchPosition | NothingToDraw {
  claim never panics except [chances.divide, "deep recursion"]
  claim fails == (not @has_position(source, position) or @is_empty(sampling))
  claim (fails NoSuchPosition) == not @has_position(source, position)
  claim if fails NoSuchPosition { source: named_source, position: named_position } {
    named_source == source and named_position == position
  }

  claim if fails NothingToDraw { sampling: named } { named == sampling }

  claim if succeeds {
    result.equals(@hits(sampling, source, position), @outcomes(sampling))
  }

  claim if succeeds and sampling is not (:around_any_event | :around_kind(_)) {
    result.is_in_lowest_terms()
  }

  if not @has_position(source, position) { fail NoSuchPosition { source, position } }
  if @is_empty(sampling) { fail NothingToDraw { sampling } }
  match @coverage(sampling, source, position) {
    :share(share) => Chance.of(share.hits, share.total)
    :events(events, covering) => events.chance_of(covering)
  }
}

// What a chance is worked out from.
type Coverage =
  | share(Share)                   // This many of the windows cover the position.
  | events(read EventSpans, Span)  // One of these events is chosen, and those windows cover it.

fn Index.coverage(self, sampling: Sampling, source: Int, position: Int) -> Coverage {
  proved require @has_position(source, position) and not @is_empty(sampling)

  (hits, total) = match sampling {
    :by_start => (@catalog.starts.covering(source, position).size(), @start_count())
    :by_position => (@padded_covering(source, position).size(), @padded_count())
    :around_event(id) => {
      around = @catalog.windows_around(id)
      (around.overlap(@windows_covering(source, position)), around.size())
    }
    :around_any_event => return :events(@targets.windows, @windows_covering(source, position))
    :around_kind(kind) =>
      return :events(@kind_targets[kind].windows, @windows_covering(source, position))
    :background => (@background.covering(source, position).size(), @background_count())
  }

  :share(Share { hits, total })
}

// Returns terms that add up to `weight` times one way's chance.
fn Index.terms(self, way: Sampling, source: Int, position: Int, weight: Int) -> List<Term> {
  proved require @has_position(source, position) and not @is_empty(way) and weight >= 0
  claim chances.add_up_to(result, weight * @hits(way, source, position), @outcomes(way))

  match @coverage(way, source, position) {
    :share(share) => [Term { weight, hits: share.hits, total: share.total, events: 1 }]
    :events(events, covering) => events.terms(covering, weight)
  }
}

// A chance is `hits` in `outcomes`. That's the share of the windows that cover the position, or the
// mean of each event's share.
spec fn Index.hits(self, sampling: Sampling, source: Int, position: Int) -> Int {
  if not (0 <= source < @sources().size and 0 <= position < @sources()[source].length) { return 0 }

  covering = @windows_covering(source, position)
  match sampling {
    :by_start => @catalog.starts.covering(source, position).size()
    :by_position => if @is_clear(source, position, 1) { @window_size } else { 0 }
    :around_event(id) => @catalog.windows_around(id).overlap(covering)
    :around_any_event => @targets.windows.hits(covering)
    :around_kind(kind) => if @kind_targets.get(kind) is some(targets) {
      targets.windows.hits(covering)
    } else {
      0
    }
    :background => @background.covering(source, position).size()
  }
}

spec fn Index.outcomes(self, sampling: Sampling) -> Int {
  claim @is_empty(sampling) or result > 0

  match sampling {
    :by_start => @start_count()
    :by_position => @padded_count()
    :around_event(id) => @catalog.windows_around(id).size()
    :around_any_event => @targets.windows.outcomes()
    :around_kind(kind) => if @kind_targets.get(kind) is some(targets) {
      targets.windows.outcomes()
    } else {
      0
    }
    :background => @background_count()
  }
}

fn Index.has_position(self, source: Int, position: Int) -> Bool {
  claim result == (0 <= source < @sources().size and 0 <= position < @sources()[source].length)

  @sources().get(source) is some(found) and 0 <= position < found.length
}

// `Starts.covering` has the legal starts whose windows cover the position, and no others.
pub proof fn starts_covering_are_right(index: Index, source: Int, position: Int, n: Int) {
  require index.has_position(source, position) and 0 <= n < index.start_count()

  claim index.catalog.starts.covering(source, position).has(n)
    == index.nth_start(n).covers(source, position)
}

// Returns the numbers of the windows that cover a position, among those that are drawn around
// events. Each of a clip's covers all of it.
fn Index.windows_covering(self, source: Int, position: Int) -> Span {
  require @has_position(source, position)

  @catalog.clip_windows(source) else @catalog.starts.covering(source, position)
}

// Those numbers say which of the windows around an event cover the position.
pub proof fn windows_around_cover(index: Index, id: EventId, source: Int, position: Int, n: Int) {
  require index.has_position(source, position) and 0 <= n < index.catalog.windows_around(id).size()

  claim index.nth_around(id, n).covers(source, position)
    == index.windows_covering(source, position).has(index.catalog.windows_around(id).start + n)

  if index.is_padded_clip(id.source) {
    if source != id.source {
      // None of this clip's numbers is another clip's.
      clips_are_apart(index, min(source, id.source), max(source, id.source))
    }
  } else {
    starts_covering_are_right(index, source, position, index.starts_around(id).start + n)
  }
}
