// A plain list of every use, and what a full scan of it would find. Claims are written in these
// terms, and none of it is built into a program.

part proofs/history

// The key of each use, from the oldest.
pub spec data History<K: Key + Copy + Owned> { keys: List<K> = [] }

pub spec fn History.then(self, key: K) -> History<K> { History { keys: @keys + [key] } }

pub spec fn History.only(self, keep: fn(K) -> Bool) -> History<K> {
  History { keys: @keys.filter(keep) }
}

spec fn History.without_last(self) -> History<K> {
  require @keys.size > 0

  History { keys: @keys[..@keys.size - 1] }
}

// Counts the different keys, each at its first use.
pub spec fn History.key_count(self) -> Int {
  decreases @keys.size
  claim 0 <= result <= @keys.size

  last = @keys.last() else return 0
  @without_last().key_count() + Int(not @without_last().keys.has(last))
}

// The uses that came after the latest use of this key.
pub spec fn History.since(self, key: K) -> History<K> {
  decreases @keys.size
  claim result.keys.size <= @keys.size and not result.keys.has(key)
  claim every other in result.keys { @keys.has(other) }

  last = @keys.last() else return History {}
  if last == key { History {} } else { @without_last().since(key).then(last) }
}

// The distance that a repeat of this key would have, if it came next.
pub spec fn History.distance_of(self, key: K) -> Int { @since(key).key_count() }

// Whether a use of this key, if it came next, would be a repeat at a distance under `size`.
pub spec fn History.is_near(self, key: K, size: Int) -> Bool {
  @keys.has(key) and @distance_of(key) < size
}

// The distance of each repeat, from the oldest.
pub spec fn History.distances(self) -> [Int] {
  decreases @keys.size

  claim result.size + @key_count() == @keys.size
  claim every distance in result { distance >= 0 }

  last = @keys.last() else return []
  earlier = @without_last()
  earlier.distances() + if earlier.keys.has(last) { [earlier.distance_of(last)] } else { [] }
}

// The distance of each repeat that comes after the first `start` uses. The scan still goes back
// through all of them.
pub spec fn History.distances_after(self, start: Int) -> [Int] {
  decreases @keys.size

  if @keys.size <= start { return [] }
  last = @keys.last() else return []
  earlier = @without_last()
  earlier.distances_after(start)
    + if earlier.keys.has(last) { [earlier.distance_of(last)] } else { [] }
}
