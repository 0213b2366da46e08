import random
import ../tests/model { scanned_distance }

test "a key is forgotten once enough others have been used since" {
  var window = Window<Text>.new(2)
  distances = "a b a c a b b c".words().map(key => window.touch(key))
  expect distances == [none, none, 1, none, 1, none, 0, none]
}

type SmallNearSize = Int where 0 <= it <= 40

test "it finds just the repeats that a full scan puts under the near size" (
  near_size: SmallNearSize,
  seed: u32,
  variety: u8,
) {
  var rng = random.new(seed), window = Window<Int>.new(near_size)
  keys = List.filled_by(1000, _ => rng.below(1 + rng.below(1 + Int(variety))))
  for at, key in keys {
    if scanned_distance(keys, at) is some(distance) and distance < near_size {
      expect window.touch(key) == distance
    } else {
      expect window.touch(key) is none
    }

    expect window.recency.size() <= near_size
  }
}

// Refilling any sooner would give the same answers, in a time that grows with the near size.
test "the candidates last for as many uses as there are keys" (seed: u32, variety: u8) {
  var rng = random.new(seed), window = Window<Int>.new(50), refills = 0
  for _ in 0..2000 {
    before = window.candidates.size
    _ = window.touch(rng.below(51 + Int(variety)))
    refills += Int(window.candidates.size > before)
  }

  expect refills <= 2000 / 50
}
