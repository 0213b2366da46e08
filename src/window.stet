// Remembers the few keys that were used last, whatever their hashes, so as to give the true
// distance of every repeat that comes soon enough.

part proofs/window

import ./history { History }
import ./recency as recencies
import ./recency { Recency }

pub type Window<K: Key + Copy + Owned> {
  // It holds this many keys at most.
  pub readonly near_size: Size,
  recency: Recency<K>,
  // The keys' slots as they were when this was last refilled, with the oldest at the end. Keeping
  // it in order at every use would cost more than passing over the keys that have been used since.
  candidates: List<Size>,
  // Every use so far, including those of the keys that were forgotten.
  pub readonly uses: ProofOnly<History<K>>,
}
  claim holds_latest(@recency, @uses, @near_size)
  claim @recency.size() <= @near_size and @recency.is_sized_for(@near_size)
  claim @candidates.size <= @near_size + 1

// Whether it has just the keys whose next use would be near, and all the uses since each of them.
spec fn holds_latest<K: Key + Copy + Owned>(
  recency: Recency<K>,
  uses: History<K>,
  size: Int,
) -> Bool {
  every key: K {
    recency.has(key) == uses.is_near(key, size)
      and if recency.has(key) { recency.uses.since(key) == uses.since(key) }
  }
}

pub spec fn Window.size(self) -> Int { @recency.size() }

// The size of all but its map of the keys.
pub spec fn Window.bytes(self) -> Int { @recency.timeline.bytes() + 8 * @candidates.size }

pub fn Window.new(near_size: Size) -> Window<K> {
  claim result.near_size == near_size and result.uses.keys.is_empty()

  Window { near_size, recency: Recency.new(), candidates: [], uses: proof_only(History {}) }
}

// Makes `key` the latest. Returns its distance if it's a repeat at a distance under `near_size`.
pub fn Window.touch(edit self, key: K) -> Size? {
  claim (result is not none) == (old @uses).is_near(key, @near_size)
  claim if result is some(distance) { distance == (old @uses).distance_of(key) }
  claim @uses == (old @uses).then(key) and @near_size == old @near_size

  spec earlier = @uses
  @uses = proof_only(@uses.then(key))
  if @near_size == 0 { return none }

  spec before = @recency
  distance = @recency.touch(key)
  proof latest_after_use(before, @recency, earlier, @near_size, key)
  proof recencies.distances_are_under_size(@recency)
  if @recency.size() > @near_size { forget_oldest(edit @recency, edit @candidates) }
  distance
}

// The key that was just added takes the forgotten one's slot, so no other candidate moves. Each
// candidate is forgotten or has been used again, so there's about one use for each between refills.
fn forget_oldest<K: Key + Copy + Owned>(edit recency: Recency<K>, edit candidates: List<Size>) {
  claim recency.size() == (old recency).size() - 1
  claim every key: K {
    recency.has(key) == (old recency).uses.is_near(key, recency.size())
  }

  claim every key: K {
    if recency.has(key) { recency.uses.since(key) == (old recency).uses.since(key) }
  }

  claim recency.timeline.capacity() == (old recency).timeline.capacity()
  claim candidates.size <= max((old candidates).size, (old recency).size())

  loop {
    invariant identical(recency, old recency)
    invariant candidates.size <= max((old candidates).size, recency.size())

    if candidates.pop() is some(slot) {
      if recency.forget_if_oldest(slot) { return }
    } else {
      candidates = recency.slots_from_latest()
    }
  }
}
