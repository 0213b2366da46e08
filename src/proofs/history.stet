// How a scan's answers change when uses are added or left out.

part of history

// A list that has each key once can count the different keys in a history.
pub proof fn count_by_members<K: Key + Copy + Owned>(uses: History<K>, members: [K]) {
  require members.all_distinct(key => key), every key in uses.keys { members.has(key) }
  decreases uses.keys.size
  claim uses.key_count() == members.count(key => uses.keys.has(key))

  if uses.keys.last() is some(last) {
    earlier = uses.without_last()
    count_by_members(earlier, members)
  }
}

pub proof fn since_one_more<K: Key + Copy + Owned>(uses: History<K>, last: K, key: K) {
  claim uses.then(last).since(key).keys
    == if last == key { [] } else { uses.since(key).keys + [last] }
}

pub proof fn since_only<K: Key + Copy + Owned>(uses: History<K>, key: K, keep: fn(K) -> Bool) {
  require keep(key)
  decreases uses.keys.size
  claim uses.only(keep).since(key) == uses.since(key).only(keep)

  if uses.keys.last() is some(last) {
    earlier = uses.without_last()
    since_only(earlier, key, keep)
    since_one_more(earlier.only(keep), last, key)
  }
}

pub proof fn only_twice<K: Key + Copy + Owned>(
  uses: History<K>,
  first: fn(K) -> Bool,
  second: fn(K) -> Bool,
  both: fn(K) -> Bool,
) {
  require every key in uses.keys { both(key) == (first(key) and second(key)) }
  decreases uses.keys.size
  claim uses.only(first).only(second) == uses.only(both)

  if uses.keys.last() is some(last) {
    earlier = uses.without_last()
    only_twice(earlier, first, second, both)
    prove uses.keys == earlier.keys + [last]
    filter_join(earlier.keys, [last], first)
    filter_join(earlier.keys, [last], both)
    filter_join(earlier.keys.filter(first), [last].filter(first), second)
  }
}

pub proof fn count_one_more<K: Key + Copy + Owned>(uses: History<K>, last: K) {
  claim uses.then(last).key_count() == uses.key_count() + Int(not uses.keys.has(last))
  claim uses.then(last).distances()
    == uses.distances() + if uses.keys.has(last) { [uses.distance_of(last)] } else { [] }
}

pub proof fn distance_one_more<K: Key + Copy + Owned>(uses: History<K>, last: K, key: K) {
  claim if last == key {
    uses.then(last).distance_of(key) == 0
  } else {
    uses.then(last).distance_of(key) >= uses.distance_of(key)
  }
}

pub proof fn split_distances<K: Key + Copy + Owned>(uses: History<K>, start: Int) {
  require 0 <= start <= uses.keys.size
  decreases uses.keys.size

  spec before = History { keys: uses.keys[..start] }
  claim uses.distances() == before.distances() + uses.distances_after(start)
  claim before.key_count() <= uses.key_count()

  if uses.keys.size > start { split_distances(uses.without_last(), start) }
}
