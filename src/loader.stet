// What a loader does, said as plainly as possible. Claims use these, and they're never run.
import ./filter { Order }
import ./manifest { Library }
import ./names { Name }
import ./sizes { Sizes }

pub spec fn exports(libraries: [Library], library: Int, name: Name) -> Bool {
  0 <= library < libraries.size and libraries[library].exports.has(name)
}

// The place in `order` of the library that an import binds to.
pub spec fn binding(libraries: [Library], order: [Size], name: Name) -> Int? {
  order.find_where(library => exports(libraries, library, name))
}

// The libraries in `order` that export a name. The first is bound to, and hides the rest.
pub spec fn exporters(libraries: [Library], order: [Size], name: Name) -> List<Size> {
  order.filter(library => exports(libraries, library, name))
}

pub proof fn first_exporter_is_bound(libraries: [Library], order: [Size], name: Name) {
  claim (binding(libraries, order, name) is none) == exporters(libraries, order, name).is_empty()
  claim if binding(libraries, order, name) is some(place) {
    exporters(libraries, order, name)
      == [order[place]] + exporters(libraries, order[place + 1..], name)
  }
}

// The length of a library's section. `is_encoded_length` in section.stet ties it to the real bytes.
pub spec fn section_bytes(exported: [Name], sizes: Sizes) -> Int {
  16 + (8 << sizes.order) + 4 * sizes.buckets + 4 * exported.size
}

// Whether a filter of 2^order words lets a hash through: some export sets each of its two bits.
pub spec fn passes(exported: [Name], order: Order, hash: u32) -> Bool {
  is_set(exported, order, word_of(hash, order), hash % 64)
    and is_set(exported, order, word_of(hash, order), second_bit(hash, order))
}

pub spec fn is_set(exported: [Name], order: Order, word: Int, bit: Int) -> Bool {
  any name in exported {
    word_of(name.hash, order) == word
      and (name.hash % 64 == bit or second_bit(name.hash, order) == bit)
  }
}

pub spec fn word_of(hash: u32, order: Order) -> Int { (hash >> 6) % (1 << order) }

pub spec fn second_bit(hash: u32, order: Order) -> Int { (hash >> (6 + order)) % 64 }
