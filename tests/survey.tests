// A small survey whose answers the owner worked out by hand.

import random_windows { Index, Part, Source }
import ./model { span }

pub const owls_and_frogs: List<Part> = [
  Part { sampling: :around_kind("owl"), weight: 1 },
  Part { sampling: :around_kind("frog"), weight: 1 },
  Part { sampling: :background, weight: 2 },
]

pub fn index(margin: Int = 0) -> Index {
  sources = [
    Source {
      length: 30,
      unusable: [span(12, 14)],
      events: [span(5, 7), span(11, 13), span(20, 21), span(28, 30)],
      kinds: ["owl", "bat", "frog", "owl"],
    },
    Source { length: 6, events: [span(2, 3)] },
    Source { length: 3 },
  ]

  Index.new(sources, 4, margin)
}
