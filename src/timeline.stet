// A row of positions that are handed out in order, and can then be vacated in any order. It counts
// the occupied positions before any one of them in logarithmic time.

part proofs/timeline

const word_bits = 64

// A node's counts fill a cache line.
const fanout = 8

// For each child of a node, how many positions are vacated in the children before it.
type Counts = [u64; fanout]

// What vacating a position in each child adds to its parent's counts.
const increments: List<Counts> = List.filled_by(fanout, child => increment_for(child))

fn increment_for(child: Int) -> Counts {
  var counts: Counts = [0; fanout]
  for later in child + 1..fanout { counts[later] = 1 }
  counts
}

// Each position has a bit in `vacated`, and `levels` is a tree over those words, from the leaves
// up. Marking the vacated positions, and not the occupied ones, means that `occupy` touches
// neither. Unlike a Fenwick tree's, its loops run the same number of times for every position, so
// the processor predicts them.
pub type Timeline {
  vacated: List<u64>,
  levels: List<List<Counts>>,
  pub readonly next: Size,
  // The positions that have been vacated, as a plain list.
  pub readonly gaps: ProofOnly<List<Int>>,
}
  claim @next <= @capacity()
  claim @gaps.all_distinct(gap => gap) and every gap in @gaps { 0 <= gap < @next }
  claim words_agree(@vacated, @gaps)
  claim every height, level in @levels { level_agrees(level, height, @gaps) }
  // The tree has a single root.
  claim every word in 0..@vacated.size { ancestor(word, @levels.size) == 0 }
  // The tree's size is in proportion to the words'.
  claim 3 * @levels.sum(level => level.size) <= @vacated.size + 1

pub spec fn Timeline.capacity(self) -> Int { @vacated.size * word_bits }

// The size of its words and its counts.
pub spec fn Timeline.bytes(self) -> Int {
  8 * (@vacated.size + fanout * @levels.sum(level => level.size))
}

pub spec fn Timeline.is_occupied(self, position: Int) -> Bool {
  0 <= position < @next and not @gaps.has(position)
}

// The number of positions before this one that haven't been vacated.
pub spec fn Timeline.rank(self, position: Int) -> Int {
  position - @gaps.count(gap => gap < position)
}

// The number of the node that's `height` levels above a word.
spec fn ancestor(word: Int, height: Int) -> Int {
  claim if word >= 0 { result >= 0 }

  if height <= 0 { word } else { ancestor(word, height - 1) / fanout }
}

spec fn words_agree(words: [u64], gaps: [Int]) -> Bool {
  every at, word in words {
    every place in 0..word_bits { has_bit(word, place) == gaps.has(at * word_bits + place) }
  }
}

spec fn level_agrees(level: [Counts], height: Int, gaps: [Int]) -> Bool {
  every parent, counts in level {
    every child in 0..fanout { counts[child] == gaps_left_of(gaps, height, parent, child) }
  }
}

// Counts the gaps under those of a node's children that come before `child`.
spec fn gaps_left_of(gaps: [Int], height: Int, parent: Int, child: Int) -> Int {
  gaps.count(gap => parent * fanout <= ancestor(gap / word_bits, height) < parent * fanout + child)
}

// Returns a timeline whose first `occupied` positions are taken, with at least `spare` more.
pub fn Timeline.new(occupied: Size, spare: Size) -> Timeline {
  claim result.next == occupied and result.gaps.is_empty()
  claim occupied + spare <= result.capacity() < occupied + spare + word_bits

  words = (occupied + spare).ceil_div(word_bits)
  var levels = List<List<Counts>>(), nodes = words
  while nodes > 1 {
    invariant every word in 0..words { ancestor(word, levels.size) < nodes }
    invariant 3 * levels.sum(level => level.size) + nodes <= words + if nodes > 1 { 0 } else { 2 }

    nodes = nodes.ceil_div(fanout)
    levels.push(List.filled(nodes, [0; fanout]))
  }

  Timeline { vacated: List.filled(words, 0), levels, next: occupied, gaps: proof_only([]) }
}

pub fn Timeline.is_used_up(self) -> Bool { @next >= @vacated.size * word_bits }

// Returns a position that comes after all the others.
pub fn Timeline.occupy(edit self) -> Size {
  require not @is_used_up()

  claim result == old @next and @next == result + 1
  claim @gaps == old @gaps and @capacity() == (old self).capacity()

  @next += 1
  @next - 1
}

internal fn Timeline.vacate(edit self, position: Size) {
  proved require @is_occupied(position)

  claim @gaps == old @gaps + [position]
  claim @next == old @next and @capacity() == (old self).capacity()

  spec gaps = @gaps + [position]
  proof pigeonhole_in_range(gaps, gap => gap, 0, @next)

  var node = position / word_bits
  @vacated[node] |= bit(position)
  for height, edit level in @levels {
    invariant node == ancestor(position / word_bits, height)

    // The levels below count the new gap.
    invariant every below in 0..height { level_agrees(@levels[below], below, gaps) }

    // The rest don't yet.
    invariant every above in height..@levels.size { level_agrees(@levels[above], above, @gaps) }

    spec before = level
    edit counts = level[node / fanout]
    increment = increments[node % fanout]

    // A count can't pass the number of positions. Leaving out the guard lets this be vectorized.
    for child in 0..fanout { counts[child] = counts[child] +% increment[child] }
    proof counting_agrees(before, level, height, @gaps, position)
    node /= fanout
  }

  @gaps = proof_only(gaps)
}

pub fn Timeline.occupied_before(self, position: Size) -> Size {
  claim result == @rank(position)

  var node = position / word_bits
  var gaps = u64((@vacated[node] & (bit(position) - 1)).count_ones())
  proof word_counts_gaps(@vacated, @gaps, node, position % word_bits)
  for height, level in @levels {
    invariant node == ancestor(position / word_bits, height)
    invariant gaps == gaps_under(@gaps, height, position)

    proof one_level_up(@gaps, height, position)
    gaps += level[node / fanout][node % fanout]
    node /= fanout
  }

  position - Int(gaps)
}

fn bit(position: Size) -> u64 { u64(1) << (position % word_bits) }
