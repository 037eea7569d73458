// The exact chance that one draw of a mix covers a position.

part of random_windows

// Returns the chance that one `draw` covers a position.
pub fn Mix.chance(self, source: Int, position: Int) -> Chance fails NoSuchPosition | EmptyPart {
  if not @index.has_position(source, position) { fail NoSuchPosition { source, position } }
  @refuse_empty_part()

  var sum = chances.Sum.zero()
  for way, weight in @weights {
    chance = @index.chance(way, source, position) catch _ {
      panic("a way with some weight has a window")
    }

    sum = sum.plus_times(chance, weight)
  }

  sum.divided_by(@tickets.count())
}

fn weights_by_way(parts: [Part]) -> Map<Sampling, Int> {
  var weights = Map<Sampling, Int>()
  for part in parts {
    if part.weight > 0 { weights.get_or_insert(part.sampling, 0) += part.weight }
  }

  weights
}
