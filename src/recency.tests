import random
import ../tests/model { scanned_distance }

test "a key that's used twice in between counts once" {
  var recency = Recency<Text>.new()
  distances = ["a", "b", "b", "c", "a", "a", "c"].map(key => recency.touch(key))
  expect distances == [none, none, 0, none, 2, 0, 1]
}

test "distances match a full scan across many renumberings" (seed: u32, variety: u8) {
  var rng = random.new(seed), recency = Recency<Int>.new()
  keys = List.filled_by(1200, _ => rng.below(1 + rng.below(1 + Int(variety))))
  for at, key in keys { expect recency.touch(key) == scanned_distance(keys, at) }
}

test "a forgotten key isn't counted, and is new if it returns" {
  var recency = Recency<Int>.new()
  for key in 1..=5 { _ = recency.touch(key) }
  recency.retain(key => key % 2 == 1)
  expect recency.size() == 3 and recency.touch(1) == 2 and recency.touch(2) is none
}

test "only the oldest key is forgotten by its slot, which the last key then takes" {
  var recency = Recency<Text>.new()
  for key in ["a", "b", "c", "a", "d"] { _ = recency.touch(key) }
  expect recency.slots_from_latest() == [3, 0, 2, 1]
  expect not recency.forget_if_oldest(0) and recency.forget_if_oldest(1)
  expect recency.slots_from_latest() == [1, 0, 2]
  expect recency.touch("c") == 2 and recency.touch("b") is none
}
