// Why the window still has every key that's near after another use.

part of window

proof fn latest_after_use<K: Key + Copy + Owned>(
  before: Recency<K>,
  after: Recency<K>,
  uses: History<K>,
  size: Int,
  last: K,
) {
  require holds_latest(before, uses, size), after.uses == before.uses.then(last)

  claim every key: K {
    (if uses.then(last).is_near(key, size) { after.has(key) })
      and if after.has(key) {
        uses.then(last).keys.has(key) and after.uses.since(key) == uses.then(last).since(key)
      }
  } by {
    // A key that wasn't near can only become so by being used.
    history.distance_one_more(uses, last, key)
    history.since_one_more(uses, last, key)
    history.since_one_more(before.uses, last, key)
  }
}
