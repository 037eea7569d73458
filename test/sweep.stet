// A second plain model, for real window sizes. The one in tests/ looks at every position of every
// window, which is too slow for those. This one lists every window in a few sweeps over the
// positions, and calls none of the package's functions either.

import random_windows { EventId, Sampling, Source, Window }

// Lists what a draw can give. It picks one of the groups evenly, and then one of that group's
// windows.
pub fn outcomes(
  sources: [Source],
  size: Int,
  sampling: Sampling,
  margin: Int,
  pad_clips: Bool,
) -> List<List<Window>> {
  padded = padded_windows(sources, size)
  legal = padded.filter(window => window.size == size)

  // A clip's windows are the padded ones that hold all of it.
  whole = padded.filter(
    window => window.size == size or (pad_clips and window.size == sources[window.source].length)
  )

  var groups = List<List<Window>>()
  match sampling {
    :by_start => groups.push(legal)
    :by_position => groups.push(padded)
    :around_event(id) => groups.push(windows_around(sources, whole, id))
    :around_any_event => {
      for id in event_ids(sources) { groups.push(windows_around(sources, whole, id)) }
    }
    :around_kind(kind) => {
      for source, described in sources {
        for event, label in described.kinds {
          if label == kind {
            groups.push(windows_around(sources, whole, EventId { source, event }))
          }
        }
      }
    }
    :background =>
      groups.push(legal.filter(window => is_background(sources[window.source], window, margin)))
  }

  groups.filter(group => not group.is_empty())
}

pub fn samplings(sources: [Source]) -> List<Sampling> {
  var all: List<Sampling> = [:by_start, :by_position, :around_any_event, :background]
  for id in event_ids(sources) { all.push(:around_event(id)) }
  for label in sources.flat_map(source => source.kinds) {
    if label is some(kind) { all.push_unique(:around_kind(kind)) }
  }

  all
}

// Counts the windows that cover each position of a source.
pub fn coverage(windows: [Window], source: Int, length: Int) -> List<Int> {
  var counts = List.filled(length + 1, 0)
  for window in windows {
    if window.source != source { continue }
    counts[window.offset] += 1
    counts[window.offset + window.size] -= 1
  }

  for position in 1..length { counts[position] += counts[position - 1] }
  counts[..length]
}

fn event_ids(sources: [Source]) -> List<EventId> {
  var ids = List<EventId>()
  for number, source in sources {
    for event in 0..source.events.size { ids.push(EventId { source: number, event }) }
  }

  ids
}

// For each run of usable positions, slides a window from where it first touches it to where it last
// does.
fn padded_windows(sources: [Source], size: Int) -> List<Window> {
  var windows = List<Window>()
  for number, source in sources {
    for first in 0..source.length {
      if not is_usable(source, first) or is_usable(source, first - 1) { continue }
      var end = first
      while is_usable(source, end) { end += 1 }

      for start in (first - size + 1)..end {
        pad_before = max(first - start, 0)
        pad_after = max(start + size - end, 0)
        windows.push(Window {
          source: number,
          offset: start + pad_before,
          size: size - pad_before - pad_after,
          pad_before,
          pad_after,
        })
      }
    }
  }

  windows
}

fn is_usable(source: Source, position: Int) -> Bool {
  0 <= position < source.length and not source.unusable.any(bad => bad.start <= position < bad.end)
}

fn is_background(source: Source, window: Window, margin: Int) -> Bool {
  source.events.all(
    event => window.offset - event.end >= margin
      or event.start - (window.offset + window.size) >= margin
  )
}

// The candidates that have as much of an event as a window could hold.
fn windows_around(sources: [Source], candidates: [Window], id: EventId) -> List<Window> {
  event = sources[id.source].events[id.event]
  candidates
    .filter(window => {
      held = min(window.offset + window.size, event.end) - max(window.offset, event.start)
      window.source == id.source and held == min(window.size, event.end - event.start)
    })
    .map(window => Window { ..window, event: id.event })
}
