// Why the timeline's bits and tree count the same gaps as a plain list of them.

part of timeline

// Counts the gaps that come before a position, and are under the same node at this height.
spec fn gaps_under(gaps: [Int], height: Int, position: Int) -> Int {
  gaps.count(
    gap => gap < position
      and ancestor(gap / word_bits, height) == ancestor(position / word_bits, height)
  )
}

proof fn ancestors_keep_order(first: Int, second: Int, height: Int) {
  require 0 <= first <= second
  claim ancestor(first, height) <= ancestor(second, height)
}

proof fn one_level_up(gaps: [Int], height: Int, position: Int) {
  require height >= 0, position >= 0, every gap in gaps { gap >= 0 }

  spec node = ancestor(position / word_bits, height)
  claim gaps_under(gaps, height + 1, position)
    == gaps_under(gaps, height, position) + gaps_left_of(gaps, height, node / fanout, node % fanout)

  prove every gap in gaps {
    if gap < position { ancestor(gap / word_bits, height) <= node }
  } by {
    ancestors_keep_order(gap / word_bits, position / word_bits, height)
  }

  prove every gap in gaps {
    if gap >= position { ancestor(gap / word_bits, height) >= node }
  } by {
    ancestors_keep_order(position / word_bits, gap / word_bits, height)
  }
}

proof fn counting_agrees(
  before: [Counts],
  after: [Counts],
  height: Int,
  gaps: [Int],
  position: Size,
) {
  spec node = ancestor(position / word_bits, height)

  require level_agrees(before, height, gaps), gaps.size < 1 << 56
  require node / fanout < before.size, after.size == before.size
  require every parent in 0..before.size {
    parent == node / fanout or after[parent] == before[parent]
  }

  require every child in 0..fanout {
    after[node / fanout][child] == before[node / fanout][child] +% u64(Int(child > node % fanout))
  }

  claim level_agrees(after, height, gaps + [position])
}

proof fn one_more_bit(word: u64, place: Size) {
  require place < word_bits - 1
  claim (word & (bit(place + 1) - 1)).count_ones()
    == (word & (bit(place) - 1)).count_ones() + Int(has_bit(word, place))
}

proof fn one_more_gap(gaps: [Int], from: Int, to: Int) {
  require gaps.all_distinct(gap => gap), from <= to
  claim gaps.count(gap => from <= gap <= to)
    == gaps.count(gap => from <= gap < to) + Int(gaps.has(to))
}

proof fn word_counts_gaps(words: [u64], gaps: [Int], at: Size, place: Size) {
  require words_agree(words, gaps),
    gaps.all_distinct(gap => gap),
    at < words.size,
    place < word_bits
  decreases place
  claim (words[at] & (bit(place) - 1)).count_ones()
    == gaps.count(gap => at * word_bits <= gap < at * word_bits + place)

  if place > 0 {
    word_counts_gaps(words, gaps, at, place - 1)
    one_more_bit(words[at], place - 1)
    one_more_gap(gaps, at * word_bits, at * word_bits + place - 1)
  }
}

proof fn rank_steps(timeline: Timeline, position: Int) {
  require 0 <= position
  claim timeline.rank(position + 1)
    == timeline.rank(position) + Int(not timeline.gaps.has(position))
}

proof fn rank_never_falls(timeline: Timeline, earlier: Int, later: Int) {
  require 0 <= earlier <= later
  decreases later
  claim timeline.rank(earlier) <= timeline.rank(later)

  if earlier < later {
    rank_never_falls(timeline, earlier, later - 1)
    rank_steps(timeline, later - 1)
  }
}

pub proof fn ranks_keep_order(timeline: Timeline, earlier: Int, later: Int) {
  require timeline.is_occupied(earlier), earlier < later
  claim 0 <= timeline.rank(earlier) < timeline.rank(later)

  rank_never_falls(timeline, 0, earlier)
  rank_never_falls(timeline, earlier + 1, later)
}

// If these are all the occupied positions, a rank is a count of them.
pub proof fn rank_counts_positions(timeline: Timeline, positions: [Int], end: Int) {
  require positions.size + timeline.gaps.size == timeline.next, 0 <= end <= timeline.next
  require positions.all_distinct(position => position)
  require every position in positions { timeline.is_occupied(position) }
  decreases end
  claim timeline.rank(end) == positions.count(position => position < end)

  if end > 0 {
    rank_counts_positions(timeline, positions, end - 1)
    pigeonhole_in_range(positions + timeline.gaps, position => position, 0, timeline.next)
  }
}
