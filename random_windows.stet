// Cuts random windows of one size from many long sources, avoiding their unusable stretches.
//
//     index = Index.new([Source { length: 900 }, Source { length: 50 }], 20)
//     var rng = random.new(7)
//     window = index.draw(:by_start, edit rng)
//
// The index never sees the data. Its size depends on how many sources and spans there are, and not
// on how long they are.

pub module

part sampling/by_start, sampling/short_sources

import random { Rng }
import ./core/layout { Layout }
import ./core/source as sources
import ./core/tickets { Tickets }

pub type Span = sources.Span
pub type Source = sources.Source
pub type Flaw = sources.Flaw

pub type Sampling =
  | by_start  // Every legal start is equally likely.

// An excerpt, which is the `size` positions from `offset` on. Its source is a place in the list
// that the index was made from.
pub data Window { source: Int, offset: Int, size: Int }

pub fn Window.covers(self, source: Int, position: Int) -> Bool {
  @source == source and position >= @offset and position - @offset < @size
}

// Why an index couldn't be made.
pub type InvalidInput = bad_window_size(Int) | bad_source(Int, Flaw) | too_many_windows

InvalidInput is Shown {
  fn text(self) -> Text {
    match self {
      :bad_window_size(size) => "the window size is {size}, but has to be at least 1"
      :bad_source(source, flaw) => "source {source} is invalid: {flaw}"
      :too_many_windows => "there are more than {Int.max_value()} windows to choose from"
    }
  }
}

pub data NothingToDraw { sampling: Sampling }

NothingToDraw is Shown {
  fn text(self) -> Text {
    match @sampling {
      :by_start => "no source has room for a window"
    }
  }
}

pub type Index { pub readonly window_size: Int, layout: Layout, starts: Tickets }
  claim @window_size >= 1
  claim @starts.are_for(@layout.stretches, 1 - @window_size)

pub fn Index.new(take sources: List<Source>, window_size: Int) -> Index fails InvalidInput {
  claim if succeeds {
    result.sources() == old sources and result.window_size == window_size
  }

  claim (fails :bad_window_size(_)) == (window_size < 1)
  claim if window_size >= 1 {
    (fails :bad_source(_, _)) == any source in old sources { not source.is_valid() }
  }

  if window_size < 1 { fail :bad_window_size(window_size) }
  for number, source in sources {
    if source.flaw() is some(flaw) { fail :bad_source(number, flaw) }
  }

  layout = Layout.new(sources)
  starts = Tickets.of(layout.stretches, 1 - window_size) else fail :too_many_windows
  Index { window_size, layout, starts }
}

// The sources, as they were given.
pub fn Index.sources(self) -> [Source] { @layout.sources }

// Draws one window. Draws are independent, so a window may come up again.
pub fn Index.draw(self, sampling: Sampling, edit rng: Rng) -> Window fails NothingToDraw {
  claim if succeeds { @is_clear(result.source, result.offset, result.size) }

  // The generator is asked for one of all the legal starts, and its answer is used as it is.
  claim if sampling is :by_start {
    fails == (@start_count() == 0)
      and if succeeds {
        Rng.below.calls.size == 1
          and any Rng.below(_, count) returned ticket {
            count == @start_count() and result == @nth_start(ticket)
          }
      }
  }

  match sampling {
    :by_start => {
      if @start_count() == 0 { fail NothingToDraw { sampling } }
      @nth_start(rng.below(@start_count()))
    }
  }
}

// Whether `size` positions from `offset` on are all inside one source, and all usable.
pub spec fn Index.is_clear(self, source: Int, offset: Int, size: Int) -> Bool {
  0 <= source < @layout.sources.size and @layout.sources[source].is_clear(offset, offset + size)
}
