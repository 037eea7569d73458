// What the large tests share. Their positions are 48 kHz samples, and their windows are a second.

import random_windows { Part }

pub const window_size = 48_000
pub const hour = 3600 * window_size

// Half of this mix is background, and the rest is shared evenly by this many kinds.
pub fn balanced(kinds: Int) -> List<Part> {
  List.filled_by(kinds, k => Part { sampling: :around_kind("kind {k}"), weight: 1 })
    + [Part { sampling: :background, weight: kinds }]
}
