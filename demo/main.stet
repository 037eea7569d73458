// Cuts excerpts from three short texts, in three of the ways to draw: by start, by position and
// around any event. A # stands for damage, and a word in capitals is an event.

import random
import random_windows { Index, Sampling, Source, Span, Window }

const texts: List<Text> = [
  "wind in the reeds, an OWL ####### rain on the roof",
  "hum##hiss#",
  "DOG by the gate, then nothing",
]

const sources: List<Source> = [
  Source {
    length: texts[0].size,
    unusable: [Span { start: 26, end: 33 }],
    events: [Span { start: 22, end: 25 }],
  },
  Source { length: texts[1].size, unusable: [Span { start: 3, end: 5 }, Span.at(9)] },
  Source { length: texts[2].size, events: [Span { start: 0, end: 3 }] },
]

// With sound, the padding would be silence.
fn cut(window: Window) -> Text {
  excerpt = texts[window.source][window.offset..window.offset + window.size]
  "_".repeat(window.pad_before) + excerpt + "_".repeat(window.pad_after)
}

// Draws a bar for the chance of each of the first text's positions, where the likeliest is full.
fn chance_bars(index: Index, sampling: Sampling) -> Text {
  bars = " ▁▂▃▄▅▆▇█".char_list()
  var chances = List<F64>(), highest = 0.0, line = ""
  for position in 0..texts[0].size {
    chance = index.chance(sampling, 0, position).to_float()
    chances.push(chance)
    highest = max(highest, chance)
  }

  for chance in chances {
    line.push_char(bars[(8.0 * chance / highest).round().to_int_clamped(0, 8)])
  }

  line
}

fn show(index: Index, title: Str, sampling: Sampling) {
  Console.print("\n{title}")
  var rng = random.new(7)
  for _ in 0..4 {
    window = index.draw(sampling, edit rng)
    Console.print("  [{cut(window)}]  source {window.source}, offset {window.offset}")
  }

  Console.print("  {texts[0]}\n  {chance_bars(index, sampling).trim_end()}")
  edge = index.chance(sampling, 0, 0)
  middle = index.chance(sampling, 0, 17)
  Console.print("  The chance of covering position 0 is {edge}, and of position 17 is {middle}.")
}

fn main() {
  index = Index.new(sources, 8)
  for short in index.short_sources() { Console.print("{short}") }

  show(index, "Evenly by start", :by_start)
  show(index, "Evenly by covered position", :by_position)
  show(index, "Around an event", :around_any_event)
}
