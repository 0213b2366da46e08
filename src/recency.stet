// Remembers the order in which keys were last used, so as to say how many others came between two
// uses of one.

import ./timeline { Timeline }

// Renumbering visits every key, so this many uses for each key go by before it's needed again. A
// spare position costs about two bits.
const spare_positions_per_key = 8

// Each key occupies one position on the timeline, which is that of its latest use.
pub type Recency<K: Key + Copy + Owned> { positions: Map<K, Size>, timeline: Timeline }

pub fn Recency.new() -> Recency<K> {
  claim result.size() == 0 and every key: K { not result.has(key) }

  Recency { positions: Map(), timeline: timeline_for(0) }
}

pub fn Recency.size(self) -> Size { @positions.size }

pub spec fn Recency.has(self, key: K) -> Bool { @positions.has(key) }

// Makes `key` the latest. Returns how many other keys were used since it last was, or none if it's
// new.
pub fn Recency.touch(edit self, key: K) -> Size? {
  claim (result is none) == not (old self).has(key)
  claim @size() == (old self).size() + Int(result is none)
  claim every other: K { @has(other) == (other == key or (old self).has(other)) }

  if @timeline.is_used_up() { @renumber() }
  latest = @timeline.occupy()
  size_before = @positions.size
  previous = replace(edit @positions.get_or_insert(key, latest), latest)
  if @positions.size > size_before { return none }
  older = @timeline.occupied_before(previous)
  @timeline.vacate(previous)
  @positions.size - 1 - older
}

// Forgets the keys that `keep` rejects. They no longer count toward any distance.
pub fn Recency.retain(edit self, keep: pure fn(K) -> Bool) {
  claim every key: K { @has(key) == ((old self).has(key) and keep(key)) }

  for key, position in @positions {
    if not keep(key) { @timeline.vacate(position) }
  }

  @positions.retain((key, _) => keep(key))
}

// Closes the gaps in the timeline, which keeps its length in proportion to the number of keys.
fn Recency.renumber(edit self) {
  claim @size() == (old self).size() and every key: K { @has(key) == (old self).has(key) }

  for _, edit position in @positions { position = @timeline.occupied_before(position) }
  @timeline = timeline_for(@positions.size)
}

fn timeline_for(keys: Size) -> Timeline { Timeline.new(keys, (keys + 1) * spare_positions_per_key) }
