import ../test/support { as_pairs }

type Distance = Int where 0 <= it < 1 << 55

test "short distances are kept exactly, and listed in order" {
  var histogram = Histogram.new(5000)
  for (distance, weight) in [(4999, 1), (0, 2), (4998, 1), (4999, 3)] {
    histogram.add(distance, weight)
  }

  expect as_pairs(histogram.bins()) == [(0, 2), (4998, 1), (4999, 4)]
}

fn expect_close_rounding(histogram: Histogram, distance: Size) {
  rounded = histogram.longest_in(histogram.slot_for(distance))
  expect distance <= rounded <= distance + distance / 256
  expect histogram.slot_for(rounded + 1) == histogram.slot_for(distance) + 1
}

test "a long distance is rounded up by under 0.4%" (exact_below: u16, distance: Distance) {
  expect_close_rounding(Histogram.new(exact_below), distance)
}

test "the slots leave no gap where their width changes" {
  histogram = Histogram.new(each(0, 1, 100))
  for distance in 0..5000 { expect_close_rounding(histogram, distance) }
  for bits in 12..=54 {
    for near in -1..=1 {
      expect_close_rounding(histogram, histogram.exact_below + (1 << bits) + near)
    }
  }
}

test "a distance of a trillion takes a few thousand slots" {
  var histogram = Histogram.new(100)
  histogram.add(1_000_000_000_000, 1)
  expect histogram.weights.size < 9000
}

test "each band is scaled by itself" {
  var histogram = Histogram.new(100)
  for distance in [1, 32, 35, 36] { histogram.add(distance, 5) }
  var totals: List<Size> = List.filled(band_for(36) + 1, 0)
  totals[band_for(32)] = 30
  totals[band_for(36)] = 2
  histogram.scale_bands(totals)
  expect as_pairs(histogram.bins()) == [(32, 15), (35, 15), (36, 2)]
}

test "scaling gives the new total, and each weight its part" (weights: List<u8>, total: u16) {
  var histogram = Histogram.new(weights.size + 1)
  for distance, weight in weights + [1] { histogram.add(distance, weight) }
  before = copy histogram
  scale(edit histogram.weights, total)
  expect histogram.total() == total
  for slot, weight in histogram.weights {
    expect 0 <= weight - before.weights[slot] * total / before.total() <= 1
  }
}

test "the weight since an earlier histogram is just what was added" (
  before: List<(u16, u8)>,
  after: List<(u16, u8)>,
) {
  var histogram = Histogram.new(100), added = Histogram.new(100)
  for (distance, weight) in before { histogram.add(distance, weight) }
  earlier = copy histogram
  for (distance, weight) in after {
    histogram.add(distance, weight)
    added.add(distance, weight)
  }

  expect histogram.includes(earlier) and histogram.since(earlier).bins() == added.bins()
  if added.total() > 0 { expect not earlier.includes(histogram) }
}
