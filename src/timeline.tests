import random

test "a timeline is used up only after its spare positions" {
  spare = each(1, 63, 64, 65, 200)
  var timeline = Timeline.new(3, spare)
  for n in 0..spare { expect timeline.occupy() == 3 + n }
  for _ in 0..64 {
    if not timeline.is_used_up() { _ = timeline.occupy() }
  }

  expect timeline.is_used_up()
}

test "its counts match a row of flags, in whatever order it's vacated" (seed: u32, extra: u8) {
  size = 1 + 3 * Int(extra)
  var timeline = Timeline.new(size, 0), is_occupied = List.filled(size, true)
  var order = List.filled_by(size, position => position), rng = random.new(seed)
  rng.shuffle(edit order)
  for position in order {
    timeline.vacate(position)
    is_occupied[position] = false
    asked = rng.below(size)
    expect timeline.occupied_before(asked) == is_occupied[..asked].count(flag => flag)
  }
}

test "counts carry through every level of a deep tree" {
  size = each(64, 65, 512, 513, 4096, 4097, 40_000)
  var timeline = Timeline.new(size, 0)
  for position in 0..size by 3 { timeline.vacate(position) }
  for position in 0..size {
    expect timeline.occupied_before(position) == position - position.ceil_div(3)
  }
}
