// Numbers the windows that can be drawn, without listing them. Each window has one ticket, and each
// stretch has a block of consecutive tickets, so an even choice of ticket is an even choice of
// window. A mix's parts have blocks of tickets in the same way.

import ./layout { Stretch, usable_total }

// The block of the stretch at i runs from bounds[i] up to bounds[i + 1].
pub type Tickets { pub readonly bounds: List<Int> }
  claim @bounds.size >= 1 and @bounds[0] == 0
  claim every j in 0..@bounds.size {
    every i in 0..j { @bounds[i] <= @bounds[j] }
  }

// Gives each stretch a ticket for each of its positions, and `extra` more, which may be negative.
// Returns none if there would be more than an Int can count.
pub fn Tickets.of(stretches: [Stretch], extra: Int) -> Tickets? {
  proved require every stretch in stretches { 0 <= stretch.span.start < stretch.span.end }
  claim (result is none) == (stretches.sum(each => block_size(each, extra)) > Int.max_value())
  claim if result is some(tickets) { tickets.are_for(stretches, extra) }

  claim if usable_total(stretches) * (max(extra, 0) + 1) <= Int.max_value() { result is not none }
  claim if usable_total(stretches) + stretches.size * max(extra, 0) <= Int.max_value() {
    result is not none
  }

  proof blocks_are_bounded(stretches, extra)
  var bounds: List<Int> = [0], total = 0
  for at, stretch in stretches {
    invariant bounds.size == at + 1 and bounds[0] == 0 and bounds[at] == total
    invariant total == stretches[..at].sum(each => block_size(each, extra))

    size = try stretch.span.size().checked_add(extra)
    total = try total.checked_add(max(size, 0))
    bounds.push(total)
  }

  Tickets { bounds }
}

// Gives each weight a block of that many tickets, or returns none if an Int can't count them.
pub fn Tickets.of_weights(weights: [Int]) -> Tickets? {
  proved require every weight in weights { weight >= 0 }
  claim (result is none) == (weights.sum() > Int.max_value())
  claim if result is some(tickets) {
    tickets.bounds.size == weights.size + 1
      and every at, bound in tickets.bounds { bound == weights[..at].sum() }
  }

  var bounds: List<Int> = [0], total = 0
  for weight in weights {
    total = try total.checked_add(weight)
    bounds.push(total)
  }

  Tickets { bounds }
}

pub fn Tickets.count(self) -> Int { @bounds[@bounds.size - 1] }

// Returns which block a ticket is in, and how far into it.
pub fn Tickets.find(self, ticket: Int) -> (Size, Int) {
  require 0 <= ticket < @count()
  claim result.0 + 1 < @bounds.size and @bounds[result.0] <= ticket < @bounds[result.0 + 1]
  claim result.1 == ticket - @bounds[result.0]

  block = @bounds.partition_point(bound => bound <= ticket) - 1
  (block, ticket - @bounds[block])
}

pub spec fn Tickets.are_for(self, stretches: [Stretch], extra: Int) -> Bool {
  @bounds.size == stretches.size + 1
    and every i, stretch in stretches { @bounds[i + 1] == @bounds[i] + block_size(stretch, extra) }
}

spec fn block_size(stretch: Stretch, extra: Int) -> Int {
  max(stretch.span.end - stretch.span.start + extra, 0)
}

proof fn blocks_are_bounded(stretches: [Stretch], extra: Int) {
  require every stretch in stretches { stretch.span.start < stretch.span.end }
  claim stretches.sum(each => block_size(each, extra))
    <= usable_total(stretches) * (max(extra, 0) + 1)
  claim stretches.sum(each => block_size(each, extra))
    <= usable_total(stretches) + stretches.size * max(extra, 0)

  if stretches.size > 0 { blocks_are_bounded(stretches[..stretches.size - 1], extra) }
}
