// Remembers the few keys that were used last, whatever their hashes, so as to give the true
// distance of every repeat that comes soon enough.

import hint
import ./history { History }
import ./recency { Recency }

pub type Window<K: Key + Copy + Owned> {
  pub readonly max_keys: Size,
  recency: Recency<K>,
  // The keys' slots as they were when this was last refilled, with the oldest at the end. Keeping
  // it in order at every use would cost more than passing over the keys that have been used since.
  candidates: List<Size>,
  // Every use so far, including those of the keys that were forgotten.
  pub readonly uses: ProofOnly<History<K>>,
}

pub fn Window.new(max_keys: Size) -> Window<K> {
  Window { max_keys, recency: Recency.new(), candidates: [], uses: proof_only(History {}) }
}

// Makes `key` the latest. Returns its distance if it's a repeat at a distance under `max_keys`.
pub fn Window.touch(edit self, key: K) -> Size? {
  @uses = proof_only(@uses.then(key))
  if @max_keys == 0 { none } else { slide(edit @recency, edit @candidates, @max_keys, key) }
}

fn slide<K: Key + Copy + Owned>(
  edit recency: Recency<K>,
  edit candidates: List<Size>,
  max_keys: Size,
  key: K,
) -> Size? {
  hint.no_inline()
  distance = recency.touch(key)
  if recency.size() > max_keys { forget_oldest(edit recency, edit candidates) }
  distance
}

// The key that was just added takes the forgotten one's slot, so no other candidate moves. Each
// candidate is forgotten or has been used again, so there's about one use for each between refills.
fn forget_oldest<K: Key + Copy + Owned>(edit recency: Recency<K>, edit candidates: List<Size>) {
  loop {
    if candidates.pop() is some(slot) {
      if recency.forget_if_oldest(slot) { return }
    } else {
      candidates = recency.slots_from_latest()
    }
  }
}
