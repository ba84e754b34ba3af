// The two sizes that decide a hash section's layout.

// A hash has 32 bits, and the filter needs 12 of them to choose two bits within a word.
pub const max_words_log2 = 20

// A table of this many takes 64 MiB, and is 500 times the largest that GNU ld picks.
pub const max_buckets = 1 << 24
pub const header_bytes = 16

// The number of a filter's words is a power of two, and this is its exponent.
pub type WordsLog2 = Int where 0 <= it <= max_words_log2

pub type BucketCount = Int where 1 <= it <= max_buckets
pub data Sizes { words_log2: WordsLog2, buckets: BucketCount }

// This is how a manifest gives them.
pub Sizes is Shown {
  fn text(self) -> Text { "words={@words()} buckets={@buckets}" }
}

pub fn Sizes.words(self) -> Int { 1 << @words_log2 }

// The size of the section for a library with this many exports.
pub fn Sizes.bytes(self, exports: Size) -> Int {
  header_bytes + 8 * @words() + 4 * @buckets + 4 * exports
}

// No manifest lists every program, so a library keeps a word for every 32 exports and a bucket for
// every 4. If it has fewer of either today, it keeps those.
pub spec fn Sizes.leaves_room(self, exports: Int, today: Sizes) -> Bool {
  (32 * (1 << @words_log2) >= exports or @words_log2 >= today.words_log2)
    and (4 * @buckets >= exports or @buckets >= today.buckets)
}

// The least sizes that may be suggested for a library.
pub fn Sizes.least(exports: Size, today: Sizes) -> Sizes {
  claim result.leaves_room(exports, today)
  claim every other: Sizes {
    if other.leaves_room(exports, today) {
      result.words_log2 <= other.words_log2 and result.buckets <= other.buckets
    }
  }

  var words_log2: WordsLog2 = 0
  while words_log2 < today.words_log2 and (32 << words_log2) < exports { words_log2 += 1 }
  Sizes { words_log2, buckets: exports.ceil_div(4).clamp(1, today.buckets) }
}

const linker_buckets = [
  2, 3, 17, 37, 67, 97, 131, 197, 263, 521, 1031, 2053, 4099, 8209, 16411, 32771,
]

// The sizes that GNU ld picks on a 64-bit machine, which depend only on the number of exports.
pub fn Sizes.from_linker(exports: Size) -> Sizes {
  if exports == 0 { return Sizes { words_log2: 0, buckets: 1 } }

  // The filter has about 5 to 11 bits for each name. It doubles when the count reaches 1.5 times a
  // power of two, which is when its second highest bit is set.
  width = u64(exports).bit_width()
  is_crowded = width >= 2 and (exports >> (width - 2)) & 1 == 1
  bits_log2 = width + if is_crowded { 3 } else { 2 }
  Sizes {
    words_log2: (bits_log2 - 6).clamp(0, max_words_log2),
    buckets: linker_buckets.last_where(count => count <= exports) else linker_buckets[0],
  }
}
