// The Bloom filter at the front of a hash section, which lets most lookups skip the library.
//
// Each name sets two bits of one 64-bit word. Its hash's lowest six bits choose the first bit, the
// next `order` bits choose the word, and the six after those choose the second bit, as in GNU ld.
import ./loader { is_set, passes, second_bit, word_of }
import ./names { Name }

// A hash has 32 bits, and 12 of them are needed to choose the two bits.
pub const max_order = 20

// A filter of this order has 2^order words.
pub type Order = Int where 0 <= it <= max_order

pub type Filter { pub readonly order: Order, pub readonly words: List<u64> }
  where words.size == 1 << order

pub fn Filter.new(names: [Name], order: Order) -> Filter {
  claim every name in names { result.may_contain(name.hash) }
  claim every hash: u32 { result.may_contain(hash) == passes(names, order, hash) }
  claim result.order == order

  var words = List.filled(1 << order, u64(0))
  for at, name in names {
    invariant every word in 0..words.size {
      every bit in 0..64 {
        has_bit(words[word], bit) == is_set(names[..at], order, word, bit)
      }
    }

    words[word_index(name.hash, order)] |= bits_of(name.hash, order)
  }

  Filter { order, words }
}

pub fn Filter.may_contain(self, hash: u32) -> Bool {
  spec word = @words[word_of(hash, @order)]
  claim result == (has_bit(word, hash % 64) and has_bit(word, second_bit(hash, @order)))

  bits = bits_of(hash, @order)
  @words[word_index(hash, @order)] & bits == bits
}

// How far a hash is shifted right to choose its second bit.
pub fn shift_for(order: Order) -> Int { 6 + order }

fn word_index(hash: u32, order: Order) -> Size {
  claim result == word_of(hash, order)

  Int(hash >> 6) & ((1 << order) - 1)
}

fn bits_of(hash: u32, order: Order) -> u64 {
  (u64(1) << (hash % 64)) | (u64(1) << ((hash >> shift_for(order)) % 64))
}
