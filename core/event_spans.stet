// The tickets of each event's windows, arranged so that those near a position are quick to find.

import ./chance { Share }
import ./source { Span }

// The spans are sorted by start, and reach[i] is the furthest end among the first i + 1 of them.
pub type EventSpans {
  pub readonly given: ProofOnly<List<Span>>,  // These are the spans in the events' own order.
  spans: List<Span>,
  reach: List<Int>,
}
  claim is_permutation(@spans, @given)
  claim @reach.size == @spans.size
  claim every span in @spans { 0 <= span.start < span.end }
  claim every j in 0..@spans.size {
    every i in 0..j {
      @spans[i].start <= @spans[j].start and @reach[i] <= @reach[j]
    }
  }
  claim every i, span in @spans {
    @reach[i] == if i == 0 { span.end } else { max(@reach[i - 1], span.end) }
  }

pub fn EventSpans.of(take spans: List<Span>) -> EventSpans {
  proved require every span in spans { 0 <= span.start < span.end }
  claim result.given == old spans

  spec given = spans
  spans.sort_by_int(span => span.start)

  var reach = List<Int>(), furthest = 0
  for span in spans {
    furthest = max(furthest, span.end)
    reach.push(furthest)
  }

  EventSpans { given: proof_only(given), spans, reach }
}

// For each span that overlaps `wanted`, returns how much of it does.
pub fn EventSpans.shares_in(self, wanted: Span) -> List<Share> {
  // The searches skip only spans that don't overlap it.
  claim result == @spans.filter_map(span => share_of(span, wanted))

  end = @spans.partition_point(span => span.start < wanted.end)
  first = @reach[..end].partition_point(reach => reach <= wanted.start)
  prove every span in @spans[..first] { span.end <= wanted.start }
  prove every span in @spans[end..] { wanted.end <= span.start }
  prove @spans[..first].filter_map(span => share_of(span, wanted)) == []
  prove @spans[end..].filter_map(span => share_of(span, wanted)) == []
  prove @spans == @spans[..first] + @spans[first..end] + @spans[end..]
  @spans[first..end].filter_map(span => share_of(span, wanted))
}

fn share_of(span: Span, wanted: Span) -> Share? {
  require span.start >= 0

  hits = span.overlap(wanted)
  if hits > 0 { Share { hits, total: span.size() } } else { none }
}
