// The exact chance that one draw of a mix covers a position.

part of random_windows

// Asking this many ways costs about as much as one search of all the events, and never meets the
// events of other kinds.
const few_ways = 8

// Returns the chance that one `draw` covers a position.
pub fn Mix.chance(self, source: Int, position: Int) -> Chance fails NoSuchPosition | EmptyPart {
  if not @index.has_position(source, position) { fail NoSuchPosition { source, position } }
  @refuse_empty_part()

  var sum = chances.Sum.zero()
  for way in @ways_to_ask(source, position) {
    chance = @index.chance(way, source, position) catch _ {
      panic("a way with some weight has a window")
    }

    sum = sum.plus_times(chance, @weights[way])
  }

  sum.divided_by(@tickets.count())
}

// Lists the mix's ways that may cover a position, each once. A mix of a thousand kinds has few of
// them.
fn Mix.ways_to_ask(self, source: Int, position: Int) -> List<Sampling> {
  require @index.has_position(source, position)

  if @weights.size <= few_ways { return @weights.keys() }
  @index.ways_near(source, position).keys().filter(way => @weights.has(way))
}

// Returns every way to draw, apart from those around an event or a kind with no window at this
// position.
fn Index.ways_near(self, source: Int, position: Int) -> Set<Sampling> {
  require @has_position(source, position)

  var ways = Set<Sampling>.of([:by_start, :by_position, :around_any_event, :background])
  for event in @targets.starts.overlapping(@starts_covering(source, position)) {
    ways.add(:around_event(event.id))
    if kind_of(@layout.sources, event.id) is some(kind) { ways.add(:around_kind(kind)) }
  }

  ways
}

fn weights_by_way(parts: [Part]) -> Map<Sampling, Int> {
  proved require total_weight(parts) <= Int.max_value() and every part in parts { part.weight >= 0 }
  claim are_weights_of(parts, result)

  var weights = Map<Sampling, Int>()
  for at, part in parts {
    invariant are_weights_of(parts[..at], weights)

    prove weight_of(parts[..at + 1], part.sampling)
      <= total_weight(parts[..at + 1])
      <= total_weight(parts)
    if part.weight > 0 { weights.get_or_insert(part.sampling, 0) += part.weight }
  }

  weights
}

spec fn weight_of(parts: [Part], way: Sampling) -> Int {
  parts.sum(part => if part.sampling == way { part.weight } else { 0 })
}

spec fn are_weights_of(parts: [Part], weights: Map<Sampling, Int>) -> Bool {
  every way: Sampling {
    (weights.get(way) else 0) == weight_of(parts, way)
      and weights.has(way) == any part in parts { part.sampling == way and part.weight > 0 }
  }
}
