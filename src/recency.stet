// Remembers the order in which keys were last used, so as to say how many others came between two
// uses of one.

part proofs/recency

import ./history { History }
import ./timeline { Timeline }

// Renumbering visits every key, so this many uses for each key go by before it's needed again. A
// spare position costs about two bits.
const spare_positions_per_key = 8

// Each key occupies one position on the timeline, which is that of its latest use.
pub type Recency<K: Key + Copy + Owned> {
  positions: Map<K, Size>,
  pub readonly timeline: Timeline,
  // Every use so far, apart from those of the keys that were forgotten.
  pub readonly uses: ProofOnly<History<K>>,
}
  claim every key: K { @positions.has(key) == @uses.keys.has(key) }
  // The positions are in the order of the keys' latest uses.
  claim every key, position in @positions {
    every other, place in @positions { (place > position) == @uses.since(key).keys.has(other) }
  }
  // They're all different, and they're all that's occupied.
  claim every _, position in @positions { @timeline.is_occupied(position) }
  claim every key, position in @positions {
    every other, place in @positions { (key == other) == (position == place) }
  }
  claim @positions.size + @timeline.gaps.size == @timeline.next

pub fn Recency.new() -> Recency<K> {
  claim result.size() == 0 and every key: K { not result.has(key) }
  claim result.uses.keys.is_empty() and result.is_sized_for(0)

  Recency { positions: Map(), timeline: timeline_for(0), uses: proof_only(History {}) }
}

pub fn Recency.size(self) -> Size { @positions.size }

pub spec fn Recency.has(self, key: K) -> Bool { @positions.has(key) }

// Whether the timeline is no longer than this many keys call for. The numbers are written out, so
// that a change to `spare_positions_per_key` doesn't move the limit too.
pub spec fn Recency.is_sized_for(self, keys: Int) -> Bool { @timeline.capacity() <= 9 * keys + 71 }

// Makes `key` the latest. Returns how many other keys were used since it last was, or none if it's
// new.
pub fn Recency.touch(edit self, key: K) -> Size? {
  claim (result is none) == not (old self).has(key)
  claim if result is some(distance) { distance == (old @uses).distance_of(key) }
  claim if result is some(distance) { distance < @size() }
  claim @uses == (old @uses).then(key)
  claim @timeline.capacity() == (old @timeline).capacity() or @is_sized_for((old self).size())
  claim @size() == (old self).size() + Int(result is none)
  claim every other: K { @has(other) == (other == key or (old self).has(other)) }

  if @timeline.is_used_up() { @renumber() }
  proof if @has(key) { rank_gives_distance(self, key) }
  proof order_after_use(@uses, key)
  @uses = proof_only(@uses.then(key))

  latest = @timeline.occupy()
  size_before = @positions.size
  previous = replace(edit @positions.get_or_insert(key, latest), latest)
  if @positions.size > size_before { return none }
  older = @timeline.occupied_before(previous)
  @timeline.vacate(previous)
  @positions.size - 1 - older
}

// Forgets the keys that `keep` rejects. They no longer count toward any distance.
pub fn Recency.retain(edit self, keep: pure fn(K) -> Bool) {
  claim every key: K { @has(key) == ((old self).has(key) and keep(key)) }
  claim @uses == (old @uses).only(key => @has(key))
  claim @timeline.capacity() == (old @timeline).capacity()

  for key, position in @positions {
    invariant @timeline.next == (old @timeline).next
    invariant @timeline.capacity() == (old @timeline).capacity()
    invariant every other, place in @positions {
      @timeline.is_occupied(place) == (_rest.has(other) or keep(other))
    }

    invariant @timeline.gaps.size
      == (old @timeline).gaps.size
        + @positions.entry_list()[..@positions.size - _rest.size()]
          .count(entry => not keep(entry.key))

    if not keep(key) { @timeline.vacate(position) }
  }

  @positions.retain((key, _) => keep(key))
  proof order_after_retain(@uses, @positions)
  @uses = proof_only(@uses.only(key => @positions.has(key)))
}

// Returns each key's slot, from the latest key to the oldest. The slots are numbered from 0, and a
// new key takes the next.
pub fn Recency.slots_from_latest(self) -> List<Size> {
  claim result.size == @size()

  var slots: List<Size> = List.filled(@size(), 0)
  for slot in 0..@size() {
    slots[@size() - 1 - @timeline.occupied_before(@positions.value_at(slot))] = slot
  }

  slots
}

// Forgets the key in this slot if every other key has been used since, and says whether it did. The
// key in the last slot then moves into this one.
pub fn Recency.forget_if_oldest(edit self, slot: Size) -> Bool {
  require slot < @size()

  claim if not result { identical(self, old self) }
  claim if result { @size() == (old self).size() - 1 }
  claim if result {
    every key: K { @has(key) == (old @uses).is_near(key, @size()) }
  }

  claim every key: K {
    if @has(key) { @uses.since(key) == (old @uses).since(key) }
  }

  claim @timeline.capacity() == (old @timeline).capacity()

  position = @positions.value_at(slot)
  if @timeline.occupied_before(position) > 0 { return false }
  oldest = copy @positions.key_at(slot)
  prove @has(oldest) and @positions[oldest] == position
  proof oldest_is_farthest(self, oldest)
  @timeline.vacate(position)
  @positions.swap_remove(oldest)
  prove every key: K {
    @positions.has(key) == (key != oldest and (old @positions).has(key))
  }

  prove every key, place in @positions { (old @positions).get(key) == place }
  proof since_after_forgetting(@uses, @positions, oldest)
  @uses = proof_only(@uses.only(key => @positions.has(key)))
  true
}

// Closes the gaps in the timeline, which keeps its length in proportion to the number of keys.
fn Recency.renumber(edit self) {
  claim @size() == (old self).size() and every key: K { @has(key) == (old self).has(key) }
  claim @uses == old @uses and @is_sized_for(@size())

  // The ranks make new positions that fit, and are in the same order.
  prove every _, position in @positions { 0 <= @timeline.rank(position) < @positions.size } by {
    timeline.ranks_keep_order(@timeline, position, @timeline.next)
  }

  prove every _, earlier in @positions {
    every _, later in @positions {
      if earlier < later { @timeline.rank(earlier) < @timeline.rank(later) }
    }
  }

  for _, edit position in @positions { position = @timeline.occupied_before(position) }
  prove every key, position in @positions {
    (old @positions).get(key) is some(before) and position == @timeline.rank(before)
  }

  @timeline = timeline_for(@positions.size)
}

fn timeline_for(keys: Size) -> Timeline { Timeline.new(keys, (keys + 1) * spare_positions_per_key) }
