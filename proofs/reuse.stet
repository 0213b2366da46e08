// How the sample of a history changes with a use, and with a lower cutoff.

part of reuse

proof fn sample_after_use<K: Key + Copy + Owned + Hashed>(
  uses: History<K>,
  scrambler: Scrambler,
  limit: Int,
  key: K,
) {
  spec before = sample_of(uses, scrambler, limit)
  claim sample_of(uses.then(key), scrambler, limit)
    == if scrambler.scramble(key.hash()) < limit { before.then(key) } else { before }
}

proof fn sample_after_drop<K: Key + Copy + Owned + Hashed>(
  uses: History<K>,
  scrambler: Scrambler,
  higher: Int,
  lower: Int,
  kept: Recency<K>,
) {
  spec before = sample_of(uses, scrambler, higher)

  require lower <= higher
  require every key in before.keys { kept.has(key) == (scrambler.scramble(key.hash()) < lower) }

  claim before.only(key => kept.has(key)) == sample_of(uses, scrambler, lower)

  histories.only_twice(
    uses,
    key => scrambler.scramble(key.hash()) < higher,
    key => kept.has(key),
    key => scrambler.scramble(key.hash()) < lower,
  )
}

proof fn still_overflows<K: Key + Copy + Owned + Hashed>(
  steps: Int,
  uses: History<K>,
  scrambler: Scrambler,
  max_keys: Int,
  key: K,
) {
  require overflows_before(steps, uses, scrambler, max_keys)
  claim overflows_before(steps, uses.then(key), scrambler, max_keys)

  prove every step in 0..steps {
    sample_of(uses.then(key), scrambler, sampling.limit_after(step)).key_count() > max_keys
  } by {
    sample_after_use(uses, scrambler, sampling.limit_after(step), key)
  }
}

// Whether they have the same uses, limit and hashes. Their near sizes may differ.
internal spec fn Profiler.samples_like(self, other: Profiler<K>) -> Bool {
  @history == other.history and @max_keys == other.max_keys and @scrambler == other.scrambler
}

internal proof fn same_sample<K: Key + Copy + Owned + Hashed>(
  one: Profiler<K>,
  other: Profiler<K>,
) {
  require one.samples_like(other)

  claim one.cutoff() == other.cutoff() and one.kept_keys() == other.kept_keys()
  claim every key: K { one.follows(key) == other.follows(key) }

  recencies.size_counts_keys(one.recency)
  recencies.size_counts_keys(other.recency)
}
