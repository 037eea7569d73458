// A small survey whose answers the owner worked out by hand.

import random_windows { Index, Source }
import ./model { span }

pub fn index(margin: Int = 0) -> Index {
  sources = [
    Source {
      length: 30,
      unusable: [span(12, 14)],
      events: [span(5, 7), span(11, 13), span(20, 21), span(28, 30)],
      kinds: ["owl", "bat", "frog", "owl"],
    },
    Source { length: 6, events: [span(2, 3)] },
    Source { length: 3 },
  ]

  Index.new(sources, 4, margin)
}
