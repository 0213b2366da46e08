// Remembers the order in which keys were last used, so as to say how many others came between two
// uses of one.

import ./timeline { Timeline }

// Renumbering visits every key, so this many uses for each key go by before it's needed again. A
// spare position costs about two bits.
const spare_positions_per_key = 8

// Each key occupies one position on the timeline, which is that of its latest use.
pub type Recency<K: Key + Copy + Owned> { positions: Map<K, Size>, timeline: Timeline }

pub fn Recency.new() -> Recency<K> { Recency { positions: Map(), timeline: timeline_for(0) } }

pub fn Recency.size(self) -> Size { @positions.size }

// Makes `key` the latest. Returns how many other keys were used since it last was, or none if it's
// new.
pub fn Recency.touch(edit self, key: K) -> Size? {
  if @timeline.is_used_up() { @renumber() }
  latest = @timeline.occupy()
  previous = replace(edit @positions.get_or_insert(key, latest), latest)
  if previous == latest { return none }
  older = @timeline.occupied_before(previous)
  @timeline.vacate(previous)
  @positions.size - 1 - older
}

// Forgets the keys that `keep` rejects. They no longer count toward any distance.
pub fn Recency.retain(edit self, keep: pure fn(K) -> Bool) {
  for key, position in @positions {
    if not keep(key) { @timeline.vacate(position) }
  }

  @positions.retain((key, _) => keep(key))
}

// Closes the gaps in the timeline, which keeps its length in proportion to the number of keys.
fn Recency.renumber(edit self) {
  for _, edit position in @positions { position = @timeline.occupied_before(position) }
  @timeline = timeline_for(@positions.size)
}

fn timeline_for(keys: Size) -> Timeline { Timeline.new(keys, (keys + 1) * spare_positions_per_key) }
