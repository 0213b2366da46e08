// Why a key's rank on the timeline gives the distance that a scan would.

part of recency

proof fn rank_gives_distance<K: Key + Copy + Owned>(recency: Recency<K>, key: K) {
  require recency.has(key)
  claim recency.size() - 1 - recency.timeline.rank(recency.positions[key])
    == recency.uses.distance_of(key)

  position = recency.positions[key]
  entries = recency.positions.entry_list()
  since = recency.uses.since(key)
  places = entries.map(entry => Int(entry.value))
  keys = entries.map(entry => entry.key)
  timeline.rank_counts_positions(recency.timeline, places, position + 1)
  history.count_by_members(since, keys)

  // The keys that were used since are those with later positions.
  prove every entry in entries { since.keys.has(entry.key) == (entry.value > position) }
}

proof fn order_after_use<K: Key + Copy + Owned>(uses: History<K>, last: K) {
  claim every key: K {
    every other: K {
      uses.then(last).since(key).keys.has(other)
        == (key != last and (other == last or uses.since(key).keys.has(other)))
    }
  }
}

proof fn order_after_retain<K: Key + Copy + Owned>(uses: History<K>, kept: Map<K, Size>) {
  claim every key, _ in kept {
    every other, _ in kept {
      uses.only(each => kept.has(each)).since(key).keys.has(other)
        == uses.since(key).keys.has(other)
    }
  } by {
    history.since_only(uses, key, each => kept.has(each))
  }
}

pub proof fn size_counts_keys<K: Key + Copy + Owned>(recency: Recency<K>) {
  claim recency.size() == recency.uses.key_count()

  prove every key in recency.uses.keys { recency.positions.has(key) }

  history.count_by_members(recency.uses, recency.positions.entry_list().map(entry => entry.key))
}

pub proof fn distances_are_under_size<K: Key + Copy + Owned>(recency: Recency<K>) {
  claim every key: K {
    recency.has(key) == recency.uses.is_near(key, recency.size())
  } by {
    if recency.has(key) {
      rank_gives_distance(recency, key)
      timeline.ranks_keep_order(recency.timeline, recency.positions[key], recency.timeline.next)
    }
  }
}

proof fn oldest_is_farthest<K: Key + Copy + Owned>(recency: Recency<K>, oldest: K) {
  require recency.has(oldest), recency.timeline.rank(recency.positions[oldest]) == 0

  claim every key: K {
    if recency.has(key) {
      (key != oldest) == (recency.uses.distance_of(key) < recency.size() - 1)
        and not recency.uses.since(key).keys.has(oldest)
    }
  } by {
    if recency.has(key) {
      rank_gives_distance(recency, key)
      position = recency.positions[key]
      first = recency.positions[oldest]
      if position < first { timeline.ranks_keep_order(recency.timeline, position, first) }
      if first < position { timeline.ranks_keep_order(recency.timeline, first, position) }
    }
  }
}

proof fn since_after_forgetting<K: Key + Copy + Owned>(
  uses: History<K>,
  kept: Map<K, Size>,
  oldest: K,
) {
  require every key in uses.keys { key == oldest or kept.has(key) }
  require every key, _ in kept { not uses.since(key).keys.has(oldest) }

  claim every key: K {
    if kept.has(key) {
      uses.only(each => kept.has(each)).since(key) == uses.since(key)
    }
  } by {
    if kept.has(key) {
      history.since_only(uses, key, each => kept.has(each))
      prove every other in uses.since(key).keys { kept.has(other) }
    }
  }
}
