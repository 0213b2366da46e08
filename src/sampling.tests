test "the first cutoff admits every hash" (hash: Hash) { expect Cutoff.new().admits(hash) }

test "a cutoff can be lowered until it admits nothing" {
  var cutoff = Cutoff.new(), rates = List<Int>()
  while cutoff.limit > 0 {
    cutoff.lower()
    rates.push(cutoff.one_in)
  }

  expect rates[..11] == [2, 3, 4, 5, 6, 7, 8, 9, 11, 13, 15]
  expect not cutoff.admits(0)
}

test "keys that follow a pattern are admitted at the cutoff's rate" {
  scrambler = Scrambler.new(each(0, 1, 99))
  step = each(1, -1, 4096, 1 << 32)
  var cutoff = Cutoff.new()
  while cutoff.one_in < 8 { cutoff.lower() }

  numbers = List.filled_by(8000, n => n * step)
  texts = numbers.map(n => "page/{n}")
  expect 880 <= numbers.count(key => cutoff.admits(scrambler.scramble(key.hash()))) <= 1120
  expect 880 <= texts.count(key => cutoff.admits(scrambler.scramble(key.hash()))) <= 1120
}

test "the default seed doesn't favor key 0" {
  expect Scrambler.new(0).scramble(0) > hash_count / 100
}

// Every list of up to three of these.
fn short_lists<T: Copy + Owned>(items: [T]) -> List<List<T>> {
  var lists: List<List<T>> = [[]]
  for first in items {
    lists.push([first])
    for second in items {
      lists.push([first, second])
      for third in items { lists.push([first, second, third]) }
    }
  }

  lists
}

// The keys have to be told apart, and followed no more than any others are. That means that the
// lowest hash isn't a hundredth of what's usual for so many, and that about an eighth are admitted.
fn expect_unfavored<K: Hashed>(keys: [K]) {
  hashes = keys.map(key => Scrambler.new(0).scramble(key.hash()))
  expect hashes.all(hash => hash > hash_count / (100 * keys.size))
  expect Set.of(hashes).size == keys.size

  excess = hashes.count(hash => hash < hash_count / 8) - keys.size / 8
  expect excess * excess <= 16 * keys.size / 8
}

test "the default seed favors no simple key" {
  numbers = List.filled_by(2001, at => at - 1000) + [Int.min_value(), Int.max_value()]
  texts: List<Text> = ["", " ", "0", "1", "a", "/"]
  expect_unfavored(numbers)
  expect_unfavored(texts)
  expect_unfavored(short_lists(texts))
  expect_unfavored(short_lists(numbers[998..1010]))
  expect_unfavored(short_lists(short_lists([0, 1])))
  expect_unfavored(short_lists(short_lists(short_lists([0])[..2])))
}

test "a number hashes alike in each type that can hold it" (n: u8) {
  hashes = [Int(n).hash(), i32(n).hash(), u16(n).hash(), u32(n).hash(), u64(n).hash()]
  expect hashes.all(hash => hash == n.hash())
}

test "a list's hash depends on its length and its order" {
  lists: List<List<Int>> = [[], [0], [0, 0], [1], [0, 1], [1, 0], [1, 1]]
  expect Set.of(lists.map(list => list.hash())).size == lists.size
}

test "a long key's hash depends on every part of it" {
  lists = List.filled_by(200, odd_one => List.filled_by(200, at => Int(at == odd_one)))
  expect Set.of(lists.map(list => list.hash())).size == lists.size
  expect Set.of(lists.map(list => "{list}".hash())).size == lists.size
}
