// A row of positions that are handed out in order, and can then be vacated in any order. It counts
// the occupied positions before any one of them in logarithmic time.

const word_bits = 64

// Each position has a bit in `vacated`, and `counts` is a Fenwick tree of how many are set in each
// word. Marking the vacated positions, and not the occupied ones, means that `occupy` touches
// neither.
pub type Timeline { vacated: List<u64>, counts: List<Size>, next: Size }

// Returns a timeline whose first `occupied` positions are taken, with at least `spare` more.
pub fn Timeline.new(occupied: Size, spare: Size) -> Timeline {
  words = (occupied + spare).ceil_div(word_bits)
  Timeline { vacated: List.filled(words, 0), counts: List.filled(words, 0), next: occupied }
}

pub fn Timeline.is_used_up(self) -> Bool { @next >= @vacated.size * word_bits }

// Returns a position that comes after all the others.
pub fn Timeline.occupy(edit self) -> Size {
  require not @is_used_up()

  @next += 1
  @next - 1
}

// The position has to be an occupied one.
pub fn Timeline.vacate(edit self, position: Size) {
  var word = position / word_bits
  @vacated[word] |= bit(position)
  while word < @counts.size {
    @counts[word] += 1
    word |= word + 1
  }
}

pub fn Timeline.occupied_before(self, position: Size) -> Size {
  var word = position / word_bits
  var gaps = (@vacated[word] & (bit(position) - 1)).count_ones()
  while word > 0 {
    gaps += @counts[word - 1]
    word &= word - 1
  }

  position - gaps
}

fn bit(position: Size) -> u64 { u64(1) << (position % word_bits) }
