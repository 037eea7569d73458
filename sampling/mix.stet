// Mixing several ways to draw, by weight. Each part has as many tickets as its weight.

part of random_windows

pub data Part { sampling: Sampling, weight: Int }

// `part` is a place in the list that the mix was made from.
pub data MixedWindow { part: Int, window: Window }

// Why a mix couldn't be made.
pub type InvalidMix =
  | negative_weight(Int)  // This is the first part that has one.
  | no_weight
  | too_much_weight

InvalidMix is Shown {
  fn text(self) -> Text {
    match self {
      :negative_weight(part) => "part {part} of the mix has a negative weight"
      :no_weight => "the mix's weights add up to 0"
      :too_much_weight => "the mix's weights add up to more than {Int.max_value()}"
    }
  }
}

// The first part of a mix that has some weight, and nothing to draw.
pub data EmptyPart { part: Int, sampling: Sampling }

EmptyPart is Shown {
  fn text(self) -> Text {
    "part {@part} of the mix has nothing to draw: {NothingToDraw { sampling: @sampling }}"
  }
}

// A mix borrows its index, so that its parts are checked once and not at every draw.
pub type Mix {
  index: read Index,
  pub readonly parts: List<Part>,
  tickets: Tickets,
  first_empty: Int?,
  weights: Map<Sampling, Int>,  // This has each way's total weight, unless that's 0.
}

pub fn Index.mix(self, take parts: List<Part>) -> Mix fails InvalidMix {
  if parts.find_where(part => part.weight < 0) is some(at) { fail :negative_weight(at) }
  tickets = Tickets.of_weights(parts.map(part => part.weight)) else fail :too_much_weight
  if tickets.count() == 0 { fail :no_weight }

  first_empty = parts.find_where(part => part.weight > 0 and @is_empty(part.sampling))
  weights = weights_by_way(parts)
  Mix { index: self, parts, tickets, first_empty, weights }
}

// Picks a part by its weight, and then draws a window as `Index.draw` does.
pub fn Mix.draw(self, edit rng: Rng) -> MixedWindow fails EmptyPart {
  @refuse_empty_part()
  (chosen, _) = @tickets.find(rng.below(@tickets.count()))
  window = @index.draw(@parts[chosen].sampling, edit rng) catch _ {
    panic("a part with a ticket has a window")
  }

  MixedWindow { part: chosen, window }
}

fn Mix.refuse_empty_part(self) fails EmptyPart {
  if @first_empty is some(at) { fail EmptyPart { part: at, sampling: @parts[at].sampling } }
}
