test "each doubling of the distance has eight bands" {
  expect [0, 1, 15, 16, 17, 18, 31, 32].map(distance => band_for(distance))
    == [0, 1, 15, 16, 16, 17, 23, 24]
  for distance in 8..5000 { expect band_for(2 * distance) == band_for(distance) + 8 }
}

test "a band ends where the next begins" {
  for band in 0..429 {
    expect band_for(longest_in(band)) == band and band_for(longest_in(band) + 1) == band + 1
  }
}
