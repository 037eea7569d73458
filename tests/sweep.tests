import /test/sweep
import ./model { Sketch, WindowSize }

test "the two models agree" (sketches: List<Sketch>, size: WindowSize) {
  sources = model.sources_from(sketches.first_items(3))
  for sampling in sweep.samplings(sources) {
    expect sweep.outcomes(sources, size, sampling) == model.outcomes(sources, size, sampling)
  }
}
