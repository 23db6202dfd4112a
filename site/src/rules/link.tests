import ./samples { Sample, design_with }

test "any design reads back from its link" (sample: Sample) {
  expect read(write(sample.design())) == sample.design()
}

test "a damaged link keeps what can be read" {
  expect read("") == Design()
  expect read("height~99~gap~~x~ledge~-1.5~width") == design_with([(:ledge, -150)])
}
