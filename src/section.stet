// A library's hash section, laid out as .gnu.hash is in a little-endian 64-bit ELF file:
//
//   16 bytes  the number of buckets, the first hashed symbol, the filter's words, and its shift
//   filter    8 bytes for each word
//   buckets   4 bytes each: the number of the first symbol in that bucket, or 0 if it's empty
//   hashes    4 bytes for each symbol, in order of their buckets. The lowest bit of each is
//             replaced by a mark that's 1 for the last symbol of a bucket
//
// Symbols are numbered from 1, since ELF reserves 0.
part proofs/section

import ./filter { Filter, shift_for }
import ./loader { meeting_cost, search_cost, section_bytes, walk_cost }
import ./names { Name, has_no_repeats }
import ./sizes { BucketCount, Sizes, max_buckets }
import ./walks { Walks }

const first_symbol = 1

// Up to about this many symbols, it's as quick to walk along a bucket as to look the walk up.
const short_bucket = 32

pub type Section {
  pub readonly filter: Filter,
  pub readonly buckets: List<u32>,
  pub readonly hashes: List<u32>,
  pub readonly symbols: List<Name>,
  walks: Walks?,  // Only if a bucket is long. These aren't among the section's bytes.
}
  claim 1 <= @buckets.size <= max_buckets and @hashes.size == @symbols.size
  claim every name in @symbols { @filter.may_contain(name.hash) }
  claim every at, name in @symbols { is_alike(@hashes[at], name.hash) }

  // A walk from the start of a symbol's bucket reaches that symbol.
  claim every at, name in @symbols {
    start = Int(@buckets[bucket_of(name.hash, @buckets.size)]) - first_symbol
    0 <= start <= at and every before in start..at { not ends_bucket(@hashes[before]) }
  }

  // A walk stays in its own bucket.
  claim every bucket, first in @buckets {
    first == 0 or is_in(@symbols, first - first_symbol, bucket, @buckets.size)
  }
  claim every at, name in @symbols {
    ends_bucket(@hashes[at])
      or is_in(@symbols, at + 1, bucket_of(name.hash, @buckets.size), @buckets.size)
  }

  // Either the walks have been worked out, or no bucket is long.
  claim if @walks is some(walks) {
    walks.are_of(@symbols, @buckets.size)
  } else {
    every at in short_bucket..@symbols.size {
      bucket_of(@symbols[at - short_bucket].hash, @buckets.size)
        != bucket_of(@symbols[at].hash, @buckets.size)
    }
  }

spec fn is_in(symbols: [Name], at: Int, bucket: Int, buckets: BucketCount) -> Bool {
  0 <= at < symbols.size and bucket_of(symbols[at].hash, buckets) == bucket
}

// The number of bytes that `encode` writes.
pub spec fn Section.length(self) -> Int {
  16 + 8 * @filter.words.size + 4 * @buckets.size + 4 * @hashes.size
}

// The comparisons that `search` makes.
pub spec fn Section.cost_of(self, name: Name) -> Int {
  1 + if @filter.may_contain(name.hash) { walk_cost(@symbols, @buckets.size, name) } else { 0 }
}

// The comparisons that a loader makes: with a filter's word, a stored hash, or a symbol's name.
pub data Cost { filters: Int = 0, hashes: Int = 0, names: Int = 0 }

pub fn Cost.total(self) -> Int { @filters + @hashes + @names }

// The same, for claims, where it can't overflow.
pub spec fn Cost.exact_total(self) -> Int { @filters + @hashes + @names }

pub fn Cost.add(edit self, more: Cost) {
  @filters += more.filters
  @hashes += more.hashes
  @names += more.names
}

pub type Outcome = rejected | absent | found

pub fn Section.new(exports: [Name], sizes: Sizes) -> Section {
  claim every name: Name { result.symbols.has(name) == exports.has(name) }
  claim result.symbols.size == exports.size
  claim result.filter.words_log2 == sizes.words_log2 and result.buckets.size == sizes.buckets
  claim if has_no_repeats(exports) {
    every name: Name { result.cost_of(name) == search_cost(exports, sizes, name) }
  }

  var symbols = copy exports
  symbols.sort_by_int(name => bucket_of(name.hash, sizes.buckets))
  prove every name: Name {
    if has_no_repeats(exports) {
      walk_cost(symbols, sizes.buckets, name) == walk_cost(exports, sizes.buckets, name)
    }
  } by {
    if has_no_repeats(exports) { sorting_keeps_walk(symbols, exports, sizes.buckets, name) }
  }

  homes = symbols.map(name => bucket_of(name.hash, sizes.buckets))
  prove every at in short_bucket..homes.size {
    homes[at - short_bucket] == bucket_of(symbols[at - short_bucket].hash, sizes.buckets)
  }

  hashes = List.filled_by(symbols.size, at => {
    with_mark(symbols[at].hash, at + 1 == homes.size or homes[at + 1] != homes[at])
  })

  Section {
    filter: Filter.new(exports, sizes.words_log2),
    buckets: first_symbols(homes, sizes.buckets),
    hashes,
    walks: if has_long_bucket(homes) { Walks.new(symbols, sizes.buckets) } else { none },
    symbols,
  }
}

// `homes` has the bucket of each symbol, in order.
fn has_long_bucket(homes: [Size]) -> Bool {
  claim result == any at in short_bucket..homes.size { homes[at - short_bucket] == homes[at] }

  for at in short_bucket..homes.size {
    if homes[at - short_bucket] == homes[at] { return true }
  }

  false
}

// Makes the table of buckets, given the bucket of each symbol.
fn first_symbols(homes: [Size], count: BucketCount) -> List<u32> {
  claim result.size == count
  claim every at, home in homes {
    start = Int(result[home]) - first_symbol
    0 <= start <= at and homes[start] == home
  }

  claim every bucket, first in result { first == 0 or homes.get(first - first_symbol) == bucket }

  var buckets = List.filled(count, u32(0))
  for at, home in reverse homes { buckets[home] = u32(at + first_symbol) }

  buckets
}

// Looks for a name as the loader does, and adds the comparisons that it makes to `cost`.
pub inline fn Section.search(self, name: Name, edit cost: Cost) -> Outcome {
  claim (result is :found) == @symbols.has(name)
  claim cost.exact_total() == (old cost).exact_total() + @cost_of(name)

  cost.filters += 1
  if @filter.may_contain(name.hash) { @search_bucket(name, edit cost) } else { :rejected }
}

fn Section.search_bucket(self, name: Name, edit cost: Cost) -> Outcome {
  claim (result is :found) == @symbols.has(name)
  claim cost.filters == old cost.filters
  claim cost.hashes + cost.names
    == old cost.hashes + old cost.names + walk_cost(@symbols, @buckets.size, name)

  if @walks is some(walks) {
    walk = walks.to(name)
    cost.hashes += walk.hashes
    cost.names += walk.names
    return if walk.is_found { :found } else { :absent }
  }

  first = @buckets[bucket_of(name.hash, @buckets.size)]
  if first == 0 { return :absent }

  var at = Int(first) - first_symbol
  loop {
    invariant is_in(@symbols, at, bucket_of(name.hash, @buckets.size), @buckets.size)
    invariant every before in 0..at { @symbols[before] != name }
    invariant cost.hashes + cost.names
      == old cost.hashes
        + old cost.names
        + @symbols[..at].sum(met => meeting_cost(met.hash, name.hash, @buckets.size))

    cost.hashes += 1
    if is_alike(@hashes[at], name.hash) {
      cost.names += 1
      if @symbols[at] == name { return :found }
    }

    if ends_bucket(@hashes[at]) { return :absent }
    at += 1
  }
}

pub proof fn is_encoded_length(exports: [Name], sizes: Sizes) {
  claim if Section.new(exports, sizes) returns built and built.encode() returns bytes {
    bytes.size == section_bytes(exports, sizes)
  }

  claim sizes.bytes(exports.size) == section_bytes(exports, sizes)
}

pub fn Section.encode(self) -> List<u8> {
  claim result.size == @length()

  var bytes = List<u8>()
  for field in [@buckets.size, first_symbol, @filter.words.size, shift_for(@filter.words_log2)] {
    bytes.put_le32(u32(field))
  }

  for word in @filter.words { bytes.put_le64(word) }
  for first in @buckets { bytes.put_le32(first) }
  for hash in @hashes { bytes.put_le32(hash) }
  bytes
}

pub fn bucket_of(hash: u32, buckets: BucketCount) -> Size { Int(hash % u32(buckets)) }

pub fn ends_bucket(stored: u32) -> Bool { stored & 1 == 1 }

fn with_mark(hash: u32, is_last: Bool) -> u32 {
  if is_last { hash | 1 } else { hash & ~u32(1) }
}

// The mark took the lowest bit, so only the other 31 can be compared.
fn is_alike(stored: u32, hash: u32) -> Bool { stored >> 1 == hash >> 1 }
