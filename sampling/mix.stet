// Mixing several ways to draw, by weight. Each part has as many tickets as its weight.

part of random_windows

pub data Part { sampling: Sampling, weight: Int }

// `part` is a place in the list that the mix was made from.
pub data MixedWindow { part: Int, window: Window }

// Why a mix couldn't be made.
pub type InvalidMix =
  | negative_weight(Int)  // This is the first part that has one.
  | no_weight
  | too_much_weight

InvalidMix is Shown {
  fn text(self) -> Text {
    match self {
      :negative_weight(part) => "part {part} of the mix has a negative weight"
      :no_weight => "the mix's weights add up to 0"
      :too_much_weight => "the mix's weights add up to more than {Int.max_value()}"
    }
  }
}

// The first part of a mix that has some weight, and nothing to draw.
pub data EmptyPart { part: Int, sampling: Sampling }

EmptyPart is Shown {
  fn text(self) -> Text {
    "part {@part} of the mix has nothing to draw: {NothingToDraw { sampling: @sampling }}"
  }
}

// A mix borrows its index, so that its parts are checked once and not at every draw.
pub type Mix {
  index: read Index,
  pub readonly parts: List<Part>,
  tickets: Tickets,
  first_empty: Int?,
  weights: Map<Sampling, Int>,  // This has each way's total weight, unless that's 0.
}
  claim every part in @parts { part.weight >= 0 }
  claim @tickets.bounds.size == @parts.size + 1
  claim every at, bound in @tickets.bounds { bound == total_weight(@parts[..at]) }
  claim @tickets.count() == total_weight(@parts) and @tickets.count() > 0
  claim @first_empty
    == @parts.find_where(part => part.weight > 0 and @index.is_empty(part.sampling))
  claim are_weights_of(@parts, @weights)

pub fn Index.mix(self, take parts: List<Part>) -> Mix fails InvalidMix {
  spec given = old parts
  claim never panics
  claim succeeds
    == ((every part in given { part.weight >= 0 }) and 0 < total_weight(given) <= Int.max_value())
  claim if succeeds { result.parts == given and identical(result.index, self) }
  claim if fails :negative_weight(at) { given.find_where(part => part.weight < 0) == at }
  claim if fails :no_weight { total_weight(given) == 0 }
  claim if fails :too_much_weight { total_weight(given) > Int.max_value() }

  if parts.find_where(part => part.weight < 0) is some(at) { fail :negative_weight(at) }
  tickets = Tickets.of_weights(parts.map(part => part.weight)) else fail :too_much_weight
  if tickets.count() == 0 { fail :no_weight }

  first_empty = parts.find_where(part => part.weight > 0 and @is_empty(part.sampling))
  weights = weights_by_way(parts)
  Mix { index: self, parts, tickets, first_empty, weights }
}

fn weights_by_way(parts: [Part]) -> Map<Sampling, Int> {
  proved require total_weight(parts) <= Int.max_value() and every part in parts { part.weight >= 0 }
  claim are_weights_of(parts, result)

  var weights = Map<Sampling, Int>()
  for at, part in parts {
    invariant are_weights_of(parts[..at], weights)

    prove weight_of(parts[..at + 1], part.sampling)
      <= total_weight(parts[..at + 1])
      <= total_weight(parts)
    if part.weight > 0 { weights.get_or_insert(part.sampling, 0) += part.weight }
  }

  weights
}

// Picks a part by its weight, and then draws a window as `Index.draw` does.
pub fn Mix.draw(self, edit rng: Rng) -> MixedWindow fails EmptyPart {
  claim never panics
  claim if succeeds {
    @index.is_clear(result.window.source, result.window.offset, result.window.size)
  }

  claim if succeeds { @parts.get(result.part) is some(part) and part.weight > 0 }
  claim if succeeds { @is_drawn_from(old rng, result, rng) }

  claim fails == @has_empty_part()
  claim if fails EmptyPart { part, sampling } { @is_first_empty_part(part, sampling) }
  claim if fails { identical(rng, old rng) }

  @refuse_empty_part()
  (chosen, _) = @tickets.find(rng.below(@tickets.count()))
  window = @index.draw(@parts[chosen].sampling, edit rng) catch _ {
    panic("a part with a ticket has a window")
  }

  MixedWindow { part: chosen, window }
}

fn Mix.refuse_empty_part(self) fails EmptyPart {
  if @first_empty is some(at) { fail EmptyPart { part: at, sampling: @parts[at].sampling } }
}

spec fn total_weight(parts: [Part]) -> Int { parts.sum(part => part.weight) }

spec fn weight_of(parts: [Part], way: Sampling) -> Int {
  parts.sum(part => if part.sampling == way { part.weight } else { 0 })
}

spec fn are_weights_of(parts: [Part], weights: Map<Sampling, Int>) -> Bool {
  every way: Sampling {
    (weights.get(way) else 0) == weight_of(parts, way)
      and weights.has(way) == any part in parts { part.sampling == way and part.weight > 0 }
  }
}

pub spec fn Mix.has_empty_part(self) -> Bool {
  any part in @parts { part.weight != 0 and @index.is_empty(part.sampling) }
}

pub spec fn Mix.is_first_empty_part(self, at: Int, sampling: Sampling) -> Bool {
  @parts.get(at) is some(part)
    and part.sampling == sampling
    and part.weight != 0
    and @index.is_empty(sampling)
    and every earlier in @parts[..at] {
      earlier.weight == 0 or not @index.is_empty(earlier.sampling)
    }
}

// Whether the generator `before` first chooses one of this part's `weight` numbers, out of the
// total, and then this window just as `Index.draw` would, which leaves it as `after`.
spec fn Mix.is_drawn_from(self, before: Rng, drawn: MixedWindow, after: Rng) -> Bool {
  part = @parts.get(drawn.part) else return false
  (ticket, between) = choice(before, @tickets.count())
  first = total_weight(@parts[..drawn.part])
  first <= ticket < first + part.weight
    and @index.is_drawn_from(part.sampling, between, drawn.window, after)
}
