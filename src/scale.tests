fn axis(low: Int, high: Int) -> Scale {
  Scale { low: drawn_value(low), high: F64(high), start: 100.0, end: 1_000.0 }
}

test "each factor of ten takes the same distance" {
  expect [1, 10, 100, 1_000].map(value => axis(1, 1_000).at(value).round())
    == [100.0, 400.0, 700.0, 1_000.0]
}

test "ticks are as round and as many as there's room for" {
  expect axis(1, 100).ticks(100, 50.0) == [1, 2, 5, 10, 20, 50, 100]
  expect axis(1, 10_000).ticks(10_000, 100.0) == [1, 10, 100, 1_000, 10_000]
  expect axis(900, 1_100).ticks(1_100, 50.0) == [900, 950, 1_000, 1_050, 1_100]
  expect axis(105, 259).ticks(259, 26.0) == [120, 140, 160, 180, 200, 220, 240]
  expect axis(0, 10).ticks(10, 50.0) == [0, 1, 2, 5, 10]
  expect axis(0, 1).ticks(1, 50.0) == [0, 1]
  expect axis(7, 8).ticks(7, 50.0) == [7]
}

test "samples include both ends, and skip only what's within a pixel" {
  wide = axis(1, 1_000_000_000)
  samples = wide.samples(1, 1_000_000_000)
  expect samples[..3] == [1, 2, 3] and samples.last() == 1_000_000_000 and samples.size < 2_000
  for i in 1..samples.size {
    expect samples[i] == samples[i - 1] + 1
      or 0.0 < wide.at(samples[i]) - wide.at(samples[i - 1]) < 1.0
  }
}
