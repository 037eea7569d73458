// Cuts random windows of one size from many long sources, avoiding their unusable stretches.
//
//     index = Index.new([Source { length: 900 }, Source { length: 50 }], 20)
//     var rng = random.new(7)
//     window = index.draw(:by_start, edit rng)
//
// The index never sees the data. Its size depends on how many sources and spans there are, and not
// on how long they are.

pub module

// The claims are about calls that return, so this shows that no size or position can overflow.
must only panic explicitly

part sampling/starts
part sampling/catalog
part sampling/by_start
part sampling/by_position
part sampling/around_events
part sampling/around_kinds
part sampling/background
part sampling/clips
part sampling/coverage
part sampling/mix
part sampling/mix_coverage
part sampling/source_reports

import random { Rng }
import ./core/chance as chances { Denominator, Share, Term }
import ./core/event_spans { EventSpan, EventSpans }
import ./core/layout { Layout, is_longest_run, longest_stretch_is_right, usable_total }
import ./core/source as sources
import ./core/tickets { Tickets }

pub type Span = sources.Span
pub type Source = sources.Source
pub type EventId = sources.EventId
pub type Flaw = sources.Flaw
pub type Chance = chances.Chance

pub type Sampling =
  | by_start  // Every legal start is equally likely.
  | by_position  // Every usable position is equally likely to be covered, which takes padding.
  | around_event(EventId)  // Every window around this event is equally likely.
  | around_any_event  // The same, for an event that's chosen evenly among those that have a window.
  | around_kind(Text)  // The same, among the events of this kind.
  // Every legal start that keeps clear of the events and their margins is equally likely.
  | background

// An excerpt is `pad_before` blanks, the source's `size` positions from `offset` on, and then
// `pad_after` blanks. The three add up to the window size. Only :by_position and a padded clip have
// blanks.
pub data Window {
  source: Int,  // This is a place in the list that the index was made from.
  offset: Int,
  size: Int,
  pad_before: Int = 0,
  pad_after: Int = 0,
  event: Int? = none,  // This is which of the source's events it was drawn around.
}

pub fn Window.covers(self, source: Int, position: Int) -> Bool {
  @source == source and @offset <= position < i128(@offset) + @size
}

// Why an index couldn't be made.
pub type InvalidInput =
  | bad_window_size(Int)
  | bad_margin(Int)
  | bad_source(Int, Flaw)
  | too_many_windows  // There are more padded windows than an Int can count.

InvalidInput is Shown {
  fn text(self) -> Text {
    match self {
      :bad_window_size(size) => "the window size is {size}, but has to be at least 1"
      :bad_margin(margin) => "the margin is {margin}, but can't be negative"
      :bad_source(source, flaw) => "source {source} is invalid: {flaw}"
      :too_many_windows =>
        "there are more than {Int.max_value()} padded windows, which is too many. "
          + "They're counted even if they're never drawn. Every usable stretch, however short, "
          + "has its length plus the window size, less 1, of them. To bring the number down, "
          + "use a coarser unit, mark short stretches unusable, or split the sources among "
          + "several indexes"
    }
  }
}

pub data NothingToDraw { sampling: Sampling }

NothingToDraw is Shown {
  fn text(self) -> Text {
    match @sampling {
      :by_start => "no source has room for a window"
      :by_position => "no source has a usable position"
      :around_event(id) => "source {id.source} has no event {id.event} with a window around it"
      :around_any_event => "no event has a window around it"
      :around_kind(kind) => "no event of the kind \"{kind}\" has a window around it"
      :background => "no source has room for a background window"
    }
  }
}

pub type Index {
  pub readonly window_size: Int,
  pub readonly margin: Int,
  pub readonly pad_clips: Bool,
  catalog: Catalog,
  targets: Targets,                  // These are the events that have a window around them.
  kind_targets: Map<Text, Targets>,  // A kind is only here if some of them are of that kind.
  background: Starts,
}
  claim @window_size >= 1 and @margin >= 0
  claim @catalog.starts.window_size == @window_size and (@catalog.clips is not none) == @pad_clips
  claim every id: EventId {
    @targets.ids.has(id) == (@catalog.windows_around(id).size() > 0)
  }
  claim are_in_input_order(@targets.ids)
  claim every event in @targets.windows.given { event.span == @catalog.windows_around(event.id) }
  claim are_split_by_kind(@sources(), @targets.windows.given, @kind_targets)
  claim @background.window_size == @window_size
  claim @background.layout.is_of(@sources(), @margin)

// Background keeps `margin` positions away from each event, on both sides. With `pad_clips`, an
// event in a source that's shorter than a window is drawn as that whole source, padded with blanks.
pub fn Index.new(
  take sources: List<Source>,
  window_size: Int,
  margin: Int = 0,
  pad_clips: Bool = false,
) -> Index fails InvalidInput {
  // The only recursion halves a list, so it's never deep.
  claim never panics except ["deep recursion"]

  claim if succeeds {
    result.sources() == old sources
      and result.window_size == window_size
      and result.margin == margin
      and result.pad_clips == pad_clips
  }

  claim (fails :bad_window_size(_)) == (window_size < 1)
  claim (fails :bad_margin(_)) == (window_size >= 1 and margin < 0)
  claim if window_size >= 1 and margin >= 0 {
    (fails :bad_source(_, _)) == any source in old sources { not source.is_valid() }
  }

  claim if fails :bad_source(number, flaw) {
    (old sources).get(number) is some(source) and source.has_flaw(flaw)
  }

  // Only this large an archive has too many windows. Each usable position has a padded window, and
  // each stretch has `window_size - 1` more. A source has at most one stretch more than it has
  // unusable spans.
  claim if fails :too_many_windows {
    (old sources).sum(source => source.length)
        + (old sources).sum(source => source.unusable.size + 1) * (window_size - 1)
      > Int.max_value()
  }

  // This bound is the tighter one if there are very many unusable spans. Every stretch has a
  // position, so there are at most `window_size` padded windows for each position.
  claim if fails :too_many_windows {
    (old sources).sum(source => source.length) * window_size > Int.max_value()
  }

  if window_size < 1 { fail :bad_window_size(window_size) }
  if margin < 0 { fail :bad_margin(margin) }
  for number, source in sources {
    if source.flaw() is some(flaw) { fail :bad_source(number, flaw) }
  }

  catalog = Catalog.new(sources, window_size, pad_clips) else fail :too_many_windows
  reachable = catalog.reachable_events()
  kind_targets = targets_by_kind(catalog.sources, reachable)
  targets = Targets.of(reachable)

  // Every background start is a legal start, so no margin can make too many of them.
  background =
    Starts.of(Layout.new(catalog.sources, margin), window_size) else fail :too_many_windows
  Index { window_size, margin, pad_clips, catalog, targets, kind_targets, background }
}

// The sources, as they were given.
pub fn Index.sources(self) -> [Source] { @catalog.sources }

// Draws one window. Draws are independent, so a window may come up again.
pub fn Index.draw(self, sampling: Sampling, edit rng: Rng) -> Window fails NothingToDraw {
  claim never panics
  claim if succeeds { @is_clear(result.source, result.offset, result.size) }
  claim if succeeds {
    result.pad_before + result.size + result.pad_after == @window_size
  }

  // Except by position, a window has blanks only if clips are padded and it holds a whole source.
  claim if succeeds
      and sampling is not :by_position
      and (result.pad_before != 0 or result.pad_after != 0) {
    @pad_clips
      and result.event is not none
      and result.pad_before >= 0
      and result.pad_after >= 0
      and result.offset == 0
      and result.size == @sources()[result.source].length
  }

  claim if succeeds and sampling is :around_kind(kind) {
    result.event is some(event) and @is_of_kind(EventId { source: result.source, event }, kind)
  }

  // A whole margin lies between a background window and each event of its source.
  claim if succeeds and sampling is :background {
    every event in @sources()[result.source].events {
      result.offset - event.end >= @margin or event.start - (result.offset + result.size) >= @margin
    }
  }

  claim fails == @is_empty(sampling)
  claim if fails NothingToDraw { sampling: named } { named == sampling }

  // The generator chooses once among all the windows, and its answer is used as it is.
  claim if succeeds and sampling is not (:around_any_event | :around_kind(_)) {
    Rng.below.calls.size == 1
      and any Rng.below(_, count) returned n {
        match sampling {
          :by_start => count == @start_count() and result == @nth_start(n)
          :by_position => count == @padded_count() and result == @nth_padded(n)
          :around_event(id) =>
            count == @catalog.windows_around(id).size() and result == @nth_around(id, n)
          :background => count == @background_count() and result == @nth_background(n)
          :around_any_event | :around_kind(_) => false
        }
      }
  }

  // Or it chooses once among the events, and then once among that event's windows.
  claim if succeeds and sampling is :around_any_event | :around_kind(_) {
    spec ids = @events_to_choose(sampling)
    Rng.below.calls.size == 2
      and any Rng.below(_, events) returned chosen {
        events == ids.size
          and last Rng.below(_, count) returned n
          and count == @catalog.windows_around(ids[chosen]).size()
          and result == @nth_around(ids[chosen], n)
      }
  }

  // The choices come from the caller's generator, in turn, and it's left just after them. So no
  // number is used twice, within a draw or by the next one.
  claim if succeeds { @is_drawn_from(sampling, old rng, result, rng) }
  claim if fails { identical(rng, old rng) }

  if @is_empty(sampling) { fail NothingToDraw { sampling } }
  if sampling is :around_kind(kind) {
    proof kind_targets_are_right(self, kind)
  }

  match sampling {
    :by_start => @nth_start(rng.below(@start_count()))
    :by_position => @nth_padded(rng.below(@padded_count()))
    :around_event(id) => @draw_around(id, edit rng)
    :around_any_event => @draw_among(@targets, edit rng)
    :around_kind(kind) => @draw_among(@kind_targets[kind], edit rng)
    :background => @nth_background(rng.below(@background_count()))
  }
}

// Whether there's nothing to draw in this way.
pub fn Index.is_empty(self, sampling: Sampling) -> Bool {
  // `draw` and `chance` refuse by this, so it mustn't be true while there's a window.
  claim result == not match sampling {
    :by_start => any source in 0..@sources().size { @has_room(source) }
    :by_position => any source in 0..@sources().size { @has_run(source, 1) }
    :around_event(id) => @has_window_around(id)
    :around_any_event => any id: EventId { @has_window_around(id) }
    :around_kind(kind) => any id: EventId { @has_window_around(id) and @is_of_kind(id, kind) }
    :background => any source in 0..@sources().size { @has_background_run(source, @window_size) }
  }

  proof starts_exist(self)
  proof padded_windows_exist(self)
  proof background_exists(self)
  if sampling is :around_kind(kind) {
    proof kind_targets_are_right(self, kind)
  }

  prove every id: EventId {
    (@catalog.windows_around(id).size() > 0) == @has_window_around(id)
  } by {
    windows_around_exist(self, id)
  }

  match sampling {
    :by_start => @start_count() == 0
    :by_position => @padded_count() == 0
    :around_event(id) => @catalog.windows_around(id).size() == 0
    :around_any_event => @targets.ids.is_empty()
    :around_kind(kind) => not @kind_targets.has(kind)
    :background => @background_count() == 0
  }
}

// Whether `size` positions from `offset` on are all inside one source, and all usable.
pub spec fn Index.is_clear(self, source: Int, offset: Int, size: Int) -> Bool {
  0 <= source < @sources().size and @sources()[source].is_clear(offset, offset + size)
}

// Whether this is the window that the generator `before` chooses, and `after` is how that leaves
// it.
spec fn Index.is_drawn_from(
  self,
  sampling: Sampling,
  before: Rng,
  window: Window,
  after: Rng,
) -> Bool {
  if @is_empty(sampling) { return false }
  match sampling {
    :by_start => {
      (n, rest) = choice(before, @start_count())
      window == @nth_start(n) and identical(after, rest)
    }
    :by_position => {
      (n, rest) = choice(before, @padded_count())
      window == @nth_padded(n) and identical(after, rest)
    }
    :around_event(id) => {
      (n, rest) = choice(before, @catalog.windows_around(id).size())
      window == @nth_around(id, n) and identical(after, rest)
    }
    :background => {
      (n, rest) = choice(before, @background_count())
      window == @nth_background(n) and identical(after, rest)
    }
    :around_any_event | :around_kind(_) => {
      ids = @events_to_choose(sampling)
      (chosen, between) = choice(before, ids.size)
      (n, rest) = choice(between, @catalog.windows_around(ids[chosen]).size())
      window == @nth_around(ids[chosen], n) and identical(after, rest)
    }
  }
}

// The events that a draw around any event, or around a kind, first chooses among.
spec fn Index.events_to_choose(self, sampling: Sampling) -> [EventId] {
  :around_kind(kind) = sampling else return @targets.ids
  if @kind_targets.get(kind) is some(targets) { targets.ids } else { [] }
}

// Returns what `Rng.below` would, and the generator after it. A claim can't call that itself.
fn choice(take rng: Rng, count: Int) -> (Int, Rng) {
  require count >= 1

  n = rng.below(count)
  (n, rng)
}
