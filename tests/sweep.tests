import /test/sweep
import ./model { Margin, Sketch, WindowSize }

test "the two models agree" (sketches: List<Sketch>, size: WindowSize, margin: Margin) {
  pad_clips = each(false, true)
  sources = model.sources_for(sketches.first_items(3), size, pad_clips)
  for sampling in sweep.samplings(sources) {
    expect sweep.outcomes(sources, size, sampling, margin, pad_clips)
      == model.outcomes(sources, size, sampling, margin, pad_clips)
  }
}
