import /test/sweep
import ./model { Margin, Sketch, WindowSize }

test "the two models agree" (sketches: List<Sketch>, size: WindowSize, margin: Margin) {
  sources = model.sources_from(sketches.first_items(3))
  for sampling in sweep.samplings(sources) {
    expect sweep.outcomes(sources, size, sampling, margin)
      == model.outcomes(sources, size, sampling, margin)
  }
}
