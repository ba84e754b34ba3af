import ./names { gnu_hash }
import ./sizes { max_words_log2 }

type SmallWordsLog2 = Int where 0 <= it <= 8

test "a name sets two bits of one word" {
  // From the right, this hash has 5 in six bits, 2 in two bits, and 9.
  filter = Filter.new([Name { id: 0, hash: 0b1001_10_000101 }], 2)
  expect filter.words == [0, 0, (1 << 5) | (1 << 9), 0]
  expect filter.may_contain(0b0101_10_001001)
  expect not filter.may_contain(0b1001_11_000101)
  expect not filter.may_contain(0b1000_10_000101)
  expect not filter.may_contain(0b1001_10_000100)
}

test "a filter passes each of its names" (members: List<Name>, words_log2: SmallWordsLog2) {
  filter = Filter.new(members, words_log2)
  for name in members { expect filter.may_contain(name.hash) }
}

test "the largest filter passes the extreme hashes" {
  filter = Filter.new([Name { id: 0, hash: 0 }, Name { id: 1, hash: 0xffff_ffff }], max_words_log2)
  expect filter.may_contain(0) and filter.may_contain(0xffff_ffff)
}

test "at 16 bits a name, a filter rejects most other names" {
  members = List.filled_by(1024, i => Name { id: u32(i), hash: gnu_hash("draw_{i * 7919}_line") })
  filter = Filter.new(members, 8)
  others = List.filled_by(1000, i => gnu_hash("read_{i * 104729}_file"))
  expect others.count(hash => filter.may_contain(hash)) < 50
}
