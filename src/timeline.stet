// A row of positions that are handed out in order, and can then be vacated in any order. It counts
// the occupied positions before any one of them in logarithmic time.

const word_bits = 64

// A group of counts fills a cache line.
const fanout = 8

// For each child of a node, how many positions are vacated in the children before it.
type Group = [u64; fanout]

// What vacating a position in each child adds to its group.
const increments: List<Group> = List.filled_by(fanout, child => increment_for(child))

fn increment_for(child: Int) -> Group {
  var group: Group = [0; fanout]
  for later in child + 1..fanout { group[later] = 1 }
  group
}

// Each position has a bit in `vacated`, and `levels` is a tree over those words, from the leaves
// up. Marking the vacated positions, and not the occupied ones, means that `occupy` touches
// neither. Unlike a Fenwick tree's, its loops run the same number of times for every position, so
// the processor predicts them.
pub type Timeline { vacated: List<u64>, levels: List<List<Group>>, next: Size }

// Returns a timeline whose first `occupied` positions are taken, with at least `spare` more.
pub fn Timeline.new(occupied: Size, spare: Size) -> Timeline {
  words = (occupied + spare).ceil_div(word_bits)
  var levels = List<List<Group>>(), nodes = words
  while nodes > 1 {
    nodes = nodes.ceil_div(fanout)
    levels.push(List.filled(nodes, [0; fanout]))
  }

  Timeline { vacated: List.filled(words, 0), levels, next: occupied }
}

pub fn Timeline.is_used_up(self) -> Bool { @next >= @vacated.size * word_bits }

// Returns a position that comes after all the others.
pub fn Timeline.occupy(edit self) -> Size {
  require not @is_used_up()

  @next += 1
  @next - 1
}

// The position has to be an occupied one.
pub fn Timeline.vacate(edit self, position: Size) {
  var node = position / word_bits
  @vacated[node] |= bit(position)
  for edit level in @levels {
    edit group = level[node / fanout]
    increment = increments[node % fanout]

    // A count can't pass the number of positions. Leaving out the guard lets this be vectorized.
    for child in 0..fanout { group[child] = group[child] +% increment[child] }
    node /= fanout
  }
}

pub fn Timeline.occupied_before(self, position: Size) -> Size {
  var node = position / word_bits
  var gaps = u64((@vacated[node] & (bit(position) - 1)).count_ones())
  for level in @levels {
    gaps += level[node / fanout][node % fanout]
    node /= fanout
  }

  position - Int(gaps)
}

fn bit(position: Size) -> u64 { u64(1) << (position % word_bits) }
