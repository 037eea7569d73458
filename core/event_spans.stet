// The tickets of each event's windows, arranged so that those near a position are quick to find.

import ./chance { Share }
import ./source { Span }

// The spans are sorted by start, and reach[i] is the furthest end among the first i + 1 of them.
pub type EventSpans { pub readonly spans: List<Span>, reach: List<Int> }
  claim @reach.size == @spans.size
  claim every span in @spans { 0 <= span.start < span.end }

pub fn EventSpans.of(take spans: List<Span>) -> EventSpans {
  proved require every span in spans { 0 <= span.start < span.end }
  claim is_permutation(result.spans, old spans)

  spans.sort_by_int(span => span.start)

  var reach = List<Int>(), furthest = 0
  for span in spans {
    furthest = max(furthest, span.end)
    reach.push(furthest)
  }

  EventSpans { spans, reach }
}

// For each span that overlaps `wanted`, returns how much of it does.
pub fn EventSpans.shares_in(self, wanted: Span) -> List<Share> {
  end = @spans.partition_point(span => span.start < wanted.end)
  first = @reach[..end].partition_point(reach => reach <= wanted.start)
  @spans[first..end].filter_map(span => {
    hits = span.overlap(wanted)
    if hits > 0 { Share { hits, total: span.size() } } else { none }
  })
}
