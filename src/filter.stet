// The Bloom filter at the front of a hash section, which lets most lookups skip the library.
//
// Each name sets two bits of one 64-bit word. Its hash's lowest six bits choose the first bit, the
// next `words_log2` bits choose the word, and the six after those choose the second bit, as in
// GNU ld.
import ./loader { is_set, passes, second_bit, word_of }
import ./names { Name }
import ./sizes { WordsLog2 }

pub type Filter { pub readonly words_log2: WordsLog2, pub readonly words: List<u64> }
  where words.size == 1 << words_log2

pub fn Filter.new(names: [Name], words_log2: WordsLog2) -> Filter {
  claim every name in names { result.may_contain(name.hash) }
  claim every hash: u32 { result.may_contain(hash) == passes(names, words_log2, hash) }
  claim result.words_log2 == words_log2

  var words = List.filled(1 << words_log2, u64(0))
  for at, name in names {
    invariant every word in 0..words.size {
      every bit in 0..64 {
        has_bit(words[word], bit) == is_set(names[..at], words_log2, word, bit)
      }
    }

    words[word_index(name.hash, words_log2)] |= bits_of(name.hash, words_log2)
  }

  Filter { words_log2, words }
}

pub fn Filter.may_contain(self, hash: u32) -> Bool {
  spec word = @words[word_of(hash, @words_log2)]
  claim result == (has_bit(word, hash % 64) and has_bit(word, second_bit(hash, @words_log2)))

  bits = bits_of(hash, @words_log2)
  @words[word_index(hash, @words_log2)] & bits == bits
}

// How far a hash is shifted right to choose its second bit.
pub fn shift_for(words_log2: WordsLog2) -> Int { 6 + words_log2 }

fn word_index(hash: u32, words_log2: WordsLog2) -> Size {
  claim result == word_of(hash, words_log2)

  Int(hash >> 6) & ((1 << words_log2) - 1)
}

fn bits_of(hash: u32, words_log2: WordsLog2) -> u64 {
  (u64(1) << (hash % 64)) | (u64(1) << ((hash >> shift_for(words_log2)) % 64))
}
