import random
import ./sizes { max_words_log2 }

type SmallWordsLog2 = Int where 0 <= it <= 3
type FewBuckets = Int where 1 <= it <= 9

// There are so few of these that names often share a hash, or all of it but the lowest bit.
data CloseName {
  id: Int where 0 <= it <= 2,
  low: Int where 0 <= it <= 5,
  word: Int where 0 <= it <= 2,
}

fn CloseName.name(self) -> Name { Name { id: u32(@id), hash: u32(64 * @word + @low) } }

fn with_hash(id: u32, hash: u32) -> Name { Name { id, hash } }

fn searched(section: Section, name: Name) -> (Outcome, Cost) {
  var cost = Cost {}
  outcome = section.search(name, edit cost)
  (outcome, cost)
}

// With four buckets, 5, 9 and 13 share bucket 1, 6 is alone in bucket 2, and the others are empty.
fn sample() -> Section {
  exports = [with_hash(0, 6), with_hash(1, 9), with_hash(2, 5), with_hash(3, 13)]
  Section.new(exports, Sizes { words_log2: 0, buckets: 4 })
}

test "the layout, worked by hand" {
  expect sample().symbols.map(name => name.id) == [1, 2, 3, 0]
  expect sample().encode() == concat([
    [4, 0, 0, 0, 1, 0, 0, 0, 1, 0, 0, 0, 6, 0, 0, 0],
    [0b0110_0001, 0b0010_0010, 0, 0, 0, 0, 0, 0],
    [0, 0, 0, 0, 1, 0, 0, 0, 4, 0, 0, 0, 0, 0, 0, 0],
    [8, 0, 0, 0, 4, 0, 0, 0, 13, 0, 0, 0, 7, 0, 0, 0],
  ])
}

test "the comparisons, worked by hand" {
  section = sample()
  expect searched(section, with_hash(1, 9)) == (:found, Cost { filters: 1, hashes: 1, names: 1 })
  expect searched(section, with_hash(3, 13)) == (:found, Cost { filters: 1, hashes: 3, names: 1 })
  expect searched(section, with_hash(9, 1)) == (:rejected, Cost { filters: 1 })
  expect searched(section, with_hash(9, 0)) == (:absent, Cost { filters: 1 })
  expect searched(section, with_hash(9, 5 + 64 * 9)) == (:absent, Cost { filters: 1, hashes: 3 })
  expect searched(section, with_hash(9, 5)) == (:absent, Cost { filters: 1, hashes: 3, names: 1 })
}

test "a library with no exports rejects everything" (name: Name) {
  section = Section.new([], Sizes { words_log2: 0, buckets: 1 })
  expect searched(section, name) == (:rejected, Cost { filters: 1 })
}

test "a search finds exactly the exports, at any size" (
  exports: List<CloseName>,
  others: List<CloseName>,
  words_log2: SmallWordsLog2,
  buckets: FewBuckets,
) {
  sizes = Sizes { words_log2, buckets }
  section = Section.new(exports.map(each => each.name()), sizes)
  expect section.encode().size == sizes.bytes(exports.size)
  for wanted in exports + others {
    expect (searched(section, wanted.name()).0 is :found) == exports.has(wanted)
  }
}

// A loader that has only the bytes, written from the description of .gnu.hash. It returns the
// number of the symbol that it finds, and what that cost.
fn load(bytes: [u8], symbols: [Name], name: Name) -> (Int?, Cost) {
  (buckets, first, words, shift) =
    (u32_at(bytes, 0), u32_at(bytes, 4), u32_at(bytes, 8), u32_at(bytes, 12))
  hash = Int(name.hash)
  var cost = Cost { filters: 1 }
  word = bytes.le64(16 + 8 * (hash / 64 % words)) else panic("the filter is cut short")
  if (word >> (hash % 64)) & (word >> ((hash >> shift) % 64)) & 1 == 0 { return (none, cost) }

  buckets_at = 16 + 8 * words
  var symbol = u32_at(bytes, buckets_at + 4 * (hash % buckets))
  if symbol == 0 { return (none, cost) }
  loop {
    stored = u32_at(bytes, buckets_at + 4 * (buckets + symbol - first))
    cost.hashes += 1
    if stored / 2 == hash / 2 {
      cost.names += 1
      if symbols[symbol - first] == name { return (symbol, cost) }
    }

    if stored % 2 == 1 { return (none, cost) }
    symbol += 1
  }
}

fn u32_at(bytes: [u8], at: Int) -> Int { bytes.le32(at) else panic("the section is cut short") }

// The first `count` names are exported.
fn check_bytes(names: [Name], count: Size, sizes: Sizes) {
  section = Section.new(names[..count], sizes)
  bytes = section.encode()
  for at, name in names {
    (symbol, cost) = load(bytes, section.symbols, name)
    expect (symbol is not none) == (at < count)
    expect cost == searched(section, name).1
  }
}

// A third of these have the hash of the name before, or all of it but the lowest bit.
fn scattered_names(seed: u64, count: Size) -> List<Name> {
  var rng = random.new(seed), hash = u32(0), names = List<Name>()
  for id in 0..count {
    hash = if rng.below(3) == 0 { hash ^ u32(rng.below(2)) } else { u32(rng.below(1 << 32)) }
    names.push(Name { id: u32(id), hash })
  }

  rng.shuffle(edit names)
  names
}

type MediumWordsLog2 = Int where 0 <= it <= 10
type MediumCount = Int where 1 <= it <= 300

test "a loader finds just the exports in the bytes, at the same cost" (
  seed: u64,
  count: MediumCount,
  words_log2: MediumWordsLog2,
  buckets: MediumCount,
) {
  check_bytes(scattered_names(seed, 2 * count), count, Sizes { words_log2, buckets })
}

test "a search of long buckets counts what a loader's walk does" (seed: u64, buckets: FewBuckets) {
  count = each(short_bucket, short_bucket + 1, 300)
  check_bytes(scattered_names(seed, 2 * count), count, Sizes { words_log2: 0, buckets })
}

// Walking these would take billions of steps, which is more than a test is allowed.
test "searching is quick, however many names share a bucket or a hash" {
  count = 100_000
  (buckets, spacing) = each((1, 2), (30_000, 30_000), (30_000, 0))
  exports = List.filled_by(count, id => with_hash(u32(id), u32(id * spacing)))
  section = Section.new(exports, Sizes { words_log2: 0, buckets })
  for at, name in exports {
    (found, to_name) = searched(section, name)
    expect found is :found and to_name.hashes == at + 1

    (absent, to_end) = searched(section, with_hash(u32(count), name.hash))
    expect absent is :absent and to_end.hashes == count
  }
}

test "a loader can read a section with any size of filter" {
  check_bytes(scattered_names(1, 200), 100, Sizes {
    words_log2: each(0..=max_words_log2),
    buckets: 65_536,
  })
}
