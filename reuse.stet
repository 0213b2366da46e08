// Profiles how many different keys pass between repeat uses of the same key.
//
//     var profiler = Profiler<Text>.new()
//     for page in requests { profiler.record(page) }
//     share = profiler.profile().share_within(1000)
//
// That number of keys is the repeat's distance. A profiler follows every key until it has too many,
// and from then on follows those whose hashes are under a cutoff, which it lowers as it needs to.
// Given a near size, it also holds that many of the latest keys, so that shorter distances stay
// exact.

pub module

part proofs/reuse

import ./src/histogram { repeats_at }
import ./src/history as histories
import ./src/profile as profiles
import ./src/recency as recencies
import ./src/recency { Recency }
import ./src/sampling { Cutoff, Scrambler }
import ./src/tally { Tally }
import ./src/window { Window }

pub type Profile = profiles.Profile
pub type Bin = histogram.Bin
pub type Hash = sampling.Hash
pub trait Hashed = sampling.Hashed

// Only claims can use a History.
pub type History<K: Key + Copy + Owned> = histories.History<K>

pub type MaxKeys = Size where it >= 1

pub const default_max_keys = 16_384

// What one use turned out to be. A repeat holds its distance, which is an estimate once sampling
// has begun, unless it's under the near size. A use is skipped if its key isn't followed and it
// isn't a near repeat.
pub type Use = first | repeat(Size) | skipped

pub type Profiler<K: Key + Copy + Owned + Hashed> {
  pub readonly max_keys: MaxKeys,
  scrambler: Scrambler,
  current_cutoff: Cutoff,
  recency: Recency<K>,
  window: Window<K>,
  tally: Tally,
  // Every use that has been recorded. It's only there for proofs, and takes no memory.
  pub readonly history: ProofOnly<History<K>>,
}
  claim @recency.size() <= @max_keys
  claim every key: K {
    if @recency.has(key) { @current_cutoff.admits(@scrambler.scramble(key.hash())) }
  }
  claim @recency.uses == sample_of(@history, @scrambler, @current_cutoff.limit)
  // The cutoff is at the first of its steps where the keys fit.
  claim overflows_before(@current_cutoff.steps, @history, @scrambler, @max_keys)
  claim @tally.use_count() == @history.keys.size
  claim @tally.max_keys() == @max_keys and @recency.is_sized_for(@max_keys)
  claim @window.uses == @history and @window.near_size == @tally.near_size
  claim @window.size() <= @tally.near_size <= @max_keys
  // Apart from the maps of the keys, these are all that grows. Spare room in a list isn't counted.
  claim @recency.timeline.bytes() + @tally.histogram_bytes() + @window.bytes()
    <= 37 * @max_keys + 13 * @tally.near_size + 410_000
  claim @tally.groups.bytes() <= 7100 * min(@max_keys, 64)
  claim every distance in 0..@tally.near_size {
    @tally.seen.weight_in(distance) == @history.distances().count_of(distance)
  }
  claim if @current_cutoff.one_in == 1 {
    @tally.matches(@history.key_count(), @history.distances())
  }

// The uses of the keys whose hashes are below the limit.
spec fn sample_of<K: Key + Copy + Owned + Hashed>(
  uses: History<K>,
  scrambler: Scrambler,
  limit: Int,
) -> History<K> {
  uses.only(key => scrambler.scramble(key.hash()) < limit)
}

// Whether each of the cutoff's earlier steps would follow more keys than are allowed.
spec fn overflows_before<K: Key + Copy + Owned + Hashed>(
  steps: Int,
  uses: History<K>,
  scrambler: Scrambler,
  max_keys: Int,
) -> Bool {
  every step in 0..steps {
    sample_of(uses, scrambler, sampling.limit_after(step)).key_count() > max_keys
  }
}

// Returns a profiler that's exact for up to `max_keys` different keys, and never follows more.
// Memory is only taken as keys arrive. Each seed chooses another sample. Distances under
// `near_size` are always exact, which takes room for that many more keys.
pub fn Profiler.new(
  max_keys: MaxKeys = default_max_keys,
  seed: u64 = 0,
  near_size: Size = 0,
) -> Profiler<K> {
  require near_size <= max_keys

  claim result.max_keys == max_keys and result.kept_keys() == 0
  claim result.near_size() == near_size
  claim every key: K { result.follows(key) and not result.keeps(key) }
  claim result.history.keys.is_empty() and result.one_in() == 1
  claim every distance: Int { result.times_returned(distance) == 0 }

  Profiler {
    max_keys,
    scrambler: Scrambler.new(seed),
    current_cutoff: Cutoff.new(),
    recency: Recency.new(),
    window: Window.new(near_size),
    tally: Tally.new(max_keys, near_size),
    history: proof_only(History {}),
  }
}

// Records one use of a key. It's inline because a call would add a third to the time of a skipped
// use.
pub inline fn Profiler.record(edit self, key: K) -> ignorable Use {
  claim @history == (old @history).then(key) and (old self).is_right_answer(key, result)

  // Until sampling begins, each use is what a full scan would find.
  claim if (old self).one_in() == 1 {
    if (old @history).keys.has(key) {
      result is :repeat(distance) and distance == (old @history).distance_of(key)
    } else {
      result is :first
    }
  }

  claim every distance in 0..@max_keys {
    @times_returned(distance)
      == (old self).times_returned(distance) + Int(result is :repeat(found) and found == distance)
  }

  claim @has_settings_of(old self) and @kept_keys() <= (old self).kept_keys() + 1

  // The cutoff never rises, and only falls for a new key that doesn't fit.
  claim @cutoff() == (old self).cutoff()
    or (@cutoff() < (old self).cutoff()
      and result is :first
      and (old self).kept_keys() == @max_keys)

  proof still_overflows(@current_cutoff.steps, @history, @scrambler, @max_keys, key)
  proof histories.count_one_more(@history, key)
  prove if @one_in() == 1 { @recency.uses == @history }

  hash = @hash_of(key)
  is_followed = @current_cutoff.admits(hash)
  @history = proof_only(@history.then(key))
  if @window.touch(key) is some(distance) {
    // The sample needs this use too, since it comes between the uses of other keys.
    if is_followed { _ = @recency.touch(key) }
    @tally.add_near_repeat(distance)
    return :repeat(distance)
  }

  if not is_followed {
    @tally.add_skipped()
    return :skipped
  }

  one_in = @current_cutoff.one_in
  if @recency.touch(key) is some(between) {
    return :repeat(@tally.add_repeat(hash, between, one_in))
  }

  @tally.add_first_use(hash, one_in)
  if @recency.size() > @max_keys {
    thin(edit @recency, edit @current_cutoff, @scrambler, @max_keys, @history)
  }

  :first
}

// Whether this is what `record` has to return for the key.
spec fn Profiler.is_right_answer(self, key: K, answer: Use) -> Bool {
  if @history.is_near(key, @near_size()) {
    // A near repeat has its true distance, whether or not its key is followed.
    answer is :repeat(distance) and distance == @history.distance_of(key)
  } else if not @follows(key) {
    answer is :skipped
  } else if not @history.keys.has(key) {
    answer is :first
  } else {
    // Any other repeat's distance is scaled up from a scan of the followed keys.
    scaled = (@sample_below(@cutoff()).distance_of(key) + 1) * @one_in() - 1
    answer is :repeat(distance) and distance == max(min(scaled, @history.keys.size), @near_size())
  }
}

// Whether they have the same key limit, near size and hashes.
spec fn Profiler.has_settings_of(self, other: Profiler<K>) -> Bool {
  @max_keys == other.max_keys
    and @near_size() == other.near_size()
    and every key: K { @hash_of(key) == other.hash_of(key) }
}

// Lowers the cutoff, and drops the keys that it leaves out, until the rest fit.
fn thin<K: Key + Copy + Owned + Hashed>(
  edit recency: Recency<K>,
  edit cutoff: Cutoff,
  scrambler: Scrambler,
  max_keys: MaxKeys,
  history: ProofOnly<History<K>>,
) {
  proved require recency.size() > max_keys
  proved require recency.uses == sample_of(history, scrambler, cutoff.limit)
  proved require overflows_before(cutoff.steps, history, scrambler, max_keys)

  claim overflows_before(cutoff.steps, history, scrambler, max_keys)
  claim cutoff.one_in > old cutoff.one_in
  claim recency.timeline.capacity() == (old recency.timeline).capacity()
  claim recency.uses == sample_of(history, scrambler, cutoff.limit)
  claim recency.size() <= max_keys and cutoff.limit <= (old cutoff).limit
  claim every key: K {
    recency.has(key) == ((old recency).has(key) and cutoff.admits(scrambler.scramble(key.hash())))
  }

  loop {
    invariant recency.uses == sample_of(history, scrambler, cutoff.limit)
    invariant overflows_before(cutoff.steps, history, scrambler, max_keys)
    invariant recency.size() > max_keys
    decreases 2 * sampling.hash_count - cutoff.one_in

    proof recencies.size_counts_keys(recency)
    spec higher = cutoff.limit
    cutoff.lower()
    recency.retain(kept => cutoff.admits(scrambler.scramble(kept.hash())))
    proof sample_after_drop(history, scrambler, higher, cutoff.limit, recency)
    if recency.size() <= max_keys { return }
  }
}

// Sums up the uses so far. It changes nothing, so recording can carry on afterward.
pub fn Profiler.profile(self) -> Profile {
  claim result.first_uses + result.repeats() == @history.keys.size
  claim result.one_in == @one_in() and every bin in result.bins { bin.repeats > 0 }

  // It's exact just while all the keys fit, and then it's what a full scan would find.
  claim result.is_exact() == (@history.key_count() <= @max_keys)
  claim if result.is_exact() { result.first_uses == @history.key_count() }
  claim if result.is_exact() {
    every distance: Int {
      repeats_at(result.bins, distance) == @history.distances().count_of(distance)
    }
  }

  // Sampled or not, the near distances are a full scan's.
  claim result.near_size == @near_size()
  claim every distance in 0..@near_size() {
    repeats_at(result.bins, distance) == @history.distances().count_of(distance)
  }

  // No correction takes away a repeat that was really seen.
  claim every distance in 0..@max_keys {
    repeats_at(result.bins, distance) >= @times_returned(distance)
  }

  prove sample_of(@history, @scrambler, sampling.limit_after(0)) == @history
  proof recencies.size_counts_keys(@recency)
  profiles.of_profiler(@tally, @current_cutoff.one_in, @scrambler)
}

// Says whether this key is in the sample now. A near repeat is reported even if it isn't.
pub fn Profiler.follows(self, key: K) -> Bool {
  claim result == (@hash_of(key) < @cutoff())

  @current_cutoff.admits(@hash_of(key))
}

// Returns the hash that's compared with the cutoff, which depends only on the key and the seed.
pub fn Profiler.hash_of(self, key: K) -> Hash { @scrambler.scramble(key.hash()) }

// The keys whose hashes are below this are followed. It starts at 2^56, which is above them all.
pub fn Profiler.cutoff(self) -> Size { @current_cutoff.limit }

// Returns how many followed keys are being kept. Up to the near size more are held besides.
pub fn Profiler.kept_keys(self) -> Size {
  claim result <= @max_keys
  claim result == @sample_below(@cutoff()).key_count() by { recencies.size_counts_keys(@recency) }

  @recency.size()
}

// Whether the sample has this key.
pub spec fn Profiler.keeps(self, key: K) -> Bool { @recency.has(key) }

// Distances under this are always exact.
pub spec fn Profiler.near_size(self) -> Int { @tally.near_size }

// One key in this many is followed. It's 1 until sampling begins.
pub spec fn Profiler.one_in(self) -> Int { @current_cutoff.one_in }

// How many times `record` has returned this distance, if it's under `max_keys`.
pub spec fn Profiler.times_returned(self, distance: Int) -> Int { @tally.seen.weight_in(distance) }

// The uses so far of the keys whose hashes are below this cutoff.
pub spec fn Profiler.sample_below(self, cutoff: Int) -> History<K> {
  sample_of(@history, @scrambler, cutoff)
}
