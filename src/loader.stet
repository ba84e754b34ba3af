// What a loader does, said as plainly as possible. Claims use these, and they're never run.
part proofs/loader

import ./entries { Import, Library, Program, is_library_list }
import ./manifest { Manifest }
import ./names { Name }
import ./sizes { BucketCount, Sizes, WordsLog2 }

pub spec fn exports(libraries: [Library], library: Int, name: Name) -> Bool {
  0 <= library < libraries.size and libraries[library].exports.has(name)
}

// The lookups of one start, in the order that they're made.
pub spec fn imports_of(libraries: [Library], program: Program) -> List<Import> {
  program.imports.map(name => Import { importer: none, name })
    + program.order.flat_map(library => imports_by(libraries, library))
}

pub spec fn imports_by(libraries: [Library], importer: Size) -> List<Import> {
  library = libraries.get(importer) else return []
  library.imports.map(name => Import { importer, name })
}

pub spec fn looked_up(libraries: [Library], program: Program) -> List<Name> {
  imports_of(libraries, program).map(wanted => wanted.name)
}

// The place in `order` of the library that an import binds to.
pub spec fn binding(libraries: [Library], order: [Size], name: Name) -> Int? {
  order.find_where(library => exports(libraries, library, name))
}

// The libraries in `order` that export a name. The first is bound to, and hides the rest.
pub spec fn exporters(libraries: [Library], order: [Size], name: Name) -> List<Size> {
  order.filter(library => exports(libraries, library, name))
}

// The same for the program at this position in a manifest.
pub spec fn candidates(distribution: Manifest, program: Int, name: Name) -> List<Size> {
  listed = distribution.programs.get(program) else return []
  exporters(distribution.libraries, listed.order, name)
}

pub proof fn first_exporter_is_bound(libraries: [Library], order: [Size], name: Name) {
  claim (binding(libraries, order, name) is none) == exporters(libraries, order, name).is_empty()
  claim if binding(libraries, order, name) is some(place) {
    exporters(libraries, order, name)
      == [order[place]] + exporters(libraries, order[place + 1..], name)
  }
}

// The length of a library's section. `is_encoded_length` in section.stet ties it to the real bytes.
pub spec fn section_bytes(exported: [Name], sizes: Sizes) -> Int {
  16 + (8 << sizes.words_log2) + 4 * sizes.buckets + 4 * exported.size
}

// Whether a filter of this size lets a hash through: some export sets each of its two bits.
pub spec fn passes(exported: [Name], words_log2: WordsLog2, hash: u32) -> Bool {
  is_set(exported, words_log2, word_of(hash, words_log2), hash % 64)
    and is_set(exported, words_log2, word_of(hash, words_log2), second_bit(hash, words_log2))
}

pub spec fn is_set(exported: [Name], words_log2: WordsLog2, word: Int, bit: Int) -> Bool {
  any name in exported {
    word_of(name.hash, words_log2) == word
      and (name.hash % 64 == bit or second_bit(name.hash, words_log2) == bit)
  }
}

pub spec fn word_of(hash: u32, words_log2: WordsLog2) -> Int { (hash >> 6) % (1 << words_log2) }

pub spec fn second_bit(hash: u32, words_log2: WordsLog2) -> Int { (hash >> (6 + words_log2)) % 64 }

// The comparisons in one search of a library with these exports and sizes.
pub spec fn search_cost(exported: [Name], sizes: Sizes, name: Name) -> Int {
  1
    + if passes(exported, sizes.words_log2, name.hash) {
      walk_cost(exported, sizes.buckets, name)
    } else {
      0
    }
}

// A search meets the exports in order, and stops after its own name.
pub spec fn walk_cost(exported: [Name], buckets: BucketCount, name: Name) -> Int {
  end = if exported.find_where(each => each == name) is some(at) { at + 1 } else { exported.size }
  exported[..end].sum(met => meeting_cost(met.hash, name.hash, buckets))
}

// An export in another bucket costs nothing. One in the same bucket has its hash compared, and then
// its name too if all but the lowest bits agree.
pub spec fn meeting_cost(met: u32, wanted: u32, buckets: BucketCount) -> Int {
  if met % buckets != wanted % buckets { 0 } else if met / 2 != wanted / 2 { 1 } else { 2 }
}

// The libraries that a lookup searches: those up to the one that it binds to, or else all of them.
pub spec fn searched(libraries: [Library], order: [Size], name: Name) -> List<Size> {
  if binding(libraries, order, name) is some(place) { order[..place + 1] } else { order }
}

// From here on, `sizes` has the sizes of each library, which needn't be today's.
pub spec fn cost_in(libraries: [Library], sizes: [Sizes], library: Int, name: Name) -> Int {
  if not (0 <= library < min(libraries.size, sizes.size)) { return 0 }
  search_cost(libraries[library].exports, sizes[library], name)
}

pub spec fn lookup_cost(libraries: [Library], sizes: [Sizes], order: [Size], name: Name) -> Int {
  searched(libraries, order, name).sum(library => cost_in(libraries, sizes, library, name))
}

pub spec fn start_cost(libraries: [Library], sizes: [Sizes], program: Program) -> Int {
  looked_up(libraries, program).sum(name => lookup_cost(libraries, sizes, program.order, name))
}

pub spec fn total_cost(libraries: [Library], sizes: [Sizes], programs: [Program]) -> Int {
  programs.sum(program => start_cost(libraries, sizes, program))
}

// Those of a start's names that are searched for in one library, whatever the sizes are.
pub spec fn reaching(libraries: [Library], program: Program, library: Int) -> List<Name> {
  looked_up(libraries, program)
    .filter(name => is_among(searched(libraries, program.order, name), library))
}

pub spec fn is_among(order: [Size], library: Int) -> Bool {
  any each in order { each == library }
}

pub spec fn searches_of(libraries: [Library], programs: [Program], library: Int) -> List<Name> {
  programs.flat_map(program => reaching(libraries, program, library))
}

// All the comparisons that the programs make in one library, if it has these sizes.
pub spec fn library_cost(
  libraries: [Library],
  programs: [Program],
  library: Int,
  sizes: Sizes,
) -> Int {
  if not (0 <= library < libraries.size) { return 0 }
  searches_of(libraries, programs, library)
    .sum(name => search_cost(libraries[library].exports, sizes, name))
}
