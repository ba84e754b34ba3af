type SmallOrder = Int where 0 <= it <= 3
type FewBuckets = Int where 1 <= it <= 9

// There are so few of these that names often share a hash, or all of it but the lowest bit.
data CloseName {
  id: Int where 0 <= it <= 2,
  low: Int where 0 <= it <= 5,
  word: Int where 0 <= it <= 2,
}

fn CloseName.name(self) -> Name { Name { id: u32(@id), hash: u32(64 * @word + @low) } }

fn with_hash(id: u32, hash: u32) -> Name { Name { id, hash } }

fn searched(section: Section, name: Name) -> (Outcome, Cost) {
  var cost = Cost {}
  outcome = section.search(name, edit cost)
  (outcome, cost)
}

// With four buckets, 5, 9 and 13 share bucket 1, 6 is alone in bucket 2, and the others are empty.
fn sample() -> Section {
  exports = [with_hash(0, 6), with_hash(1, 9), with_hash(2, 5), with_hash(3, 13)]
  Section.new(exports, Sizes { order: 0, buckets: 4 })
}

test "the layout, worked by hand" {
  expect sample().symbols.map(name => name.id) == [1, 2, 3, 0]
  expect sample().encode() == concat([
    [4, 0, 0, 0, 1, 0, 0, 0, 1, 0, 0, 0, 6, 0, 0, 0],
    [0b0110_0001, 0b0010_0010, 0, 0, 0, 0, 0, 0],
    [0, 0, 0, 0, 1, 0, 0, 0, 4, 0, 0, 0, 0, 0, 0, 0],
    [8, 0, 0, 0, 4, 0, 0, 0, 13, 0, 0, 0, 7, 0, 0, 0],
  ])
}

test "the comparisons, worked by hand" {
  section = sample()
  expect searched(section, with_hash(1, 9)) == (:found, Cost { filters: 1, hashes: 1, names: 1 })
  expect searched(section, with_hash(3, 13)) == (:found, Cost { filters: 1, hashes: 3, names: 1 })
  expect searched(section, with_hash(9, 1)) == (:rejected, Cost { filters: 1 })
  expect searched(section, with_hash(9, 0)) == (:absent, Cost { filters: 1 })
  expect searched(section, with_hash(9, 5 + 64 * 9)) == (:absent, Cost { filters: 1, hashes: 3 })
  expect searched(section, with_hash(9, 5)) == (:absent, Cost { filters: 1, hashes: 3, names: 1 })
}

test "a library with no exports rejects everything" (name: Name) {
  section = Section.new([], Sizes { order: 0, buckets: 1 })
  expect searched(section, name) == (:rejected, Cost { filters: 1 })
}

test "a search finds exactly the exports, at any size" (
  exports: List<CloseName>,
  others: List<CloseName>,
  order: SmallOrder,
  buckets: FewBuckets,
) {
  sizes = Sizes { order, buckets }
  section = Section.new(exports.map(each => each.name()), sizes)
  expect section.encode().size == sizes.bytes(exports.size)
  for wanted in exports + others {
    expect (searched(section, wanted.name()).0 is :found) == exports.has(wanted)
  }
}
