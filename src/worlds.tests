// Small generated distributions, and a slow model of the loader to compare the real one with.
import random

// "ab" and "bA" have the same hash, and so do "ac" and "bB", whose hash differs from that only in
// its lowest bit.
const vocabulary: List<Text> = [
  "ab", "bA", "ac", "bB", "malloc", "free", "open", "close", "draw_line", "draw_rect", "x", "y",
]

pub type Word = Int where 0 <= it < 12
pub type Words = List<Word> where it.size <= 12
pub type Pick = Int where 0 <= it < 4
pub type Picks = List<Pick> where it.size <= 5

pub data ModelSizes { words_log2: Int where 0 <= it <= 4, buckets: Int where 1 <= it <= 48 }
pub data ModelLibrary { exports: Words, sizes: ModelSizes, needs: Picks, imports: Words }
pub data ModelProgram { needs: Picks, imports: Words }
pub data World { libraries: [ModelLibrary; 4], programs: [ModelProgram; 3] }

// A generated World's lists are mostly short, so three libraries seldom share a name. Tests run on
// both that and a busy one.
pub data Sample { sparse: World, seed: u64 }

pub fn Sample.each_world(self) -> World {
  if each(false, true) { @busy() } else { @sparse }
}

fn Sample.busy(self) -> World {
  var rng = random.new(@seed), world = copy @sparse
  for edit library in world.libraries {
    library.exports = List<Word>.filled_by(8, _ => Word(rng.below(12)))
    library.needs = List<Pick>.filled_by(rng.below(3), _ => Pick(rng.below(4)))
    library.imports = List<Word>.filled_by(rng.below(6), _ => Word(rng.below(12)))
  }

  for edit program in world.programs {
    program.needs = List<Pick>.filled_by(5, _ => Pick(rng.below(4)))
    program.imports = List<Word>.filled_by(12, _ => Word(rng.below(12)))
  }

  world
}

// `library` is where the import binds, and `hidden` has the later libraries that export it too.
// `misled` has the earlier ones whose filters let it through. A program's own has no `importer`.
pub data ModelLookup {
  word: Word,
  importer: Pick?,
  library: Pick? = none,
  hidden: List<Pick> = [],
  misled: List<Pick> = [],
  filters: Int = 0,
  hashes: Int = 0,
  names: Int = 0,
}

pub fn spelling(word: Word) -> Text { vocabulary[word] }

pub fn World.manifest(self) -> Text {
  var text = ""
  for at, library in @libraries {
    text.add("library lib{at}\nexports {library.exports.map(word => spelling(word)).join(" ")}\n")
    text.add("sizes words={1 << library.sizes.words_log2} buckets={library.sizes.buckets}\n")
    text.add("needs {library.needs.map(pick => "lib{pick}").join(" ")}\n")
    text.add("imports {library.imports.map(word => spelling(word)).join(" ")}\n")
  }

  for at, program in @programs {
    text.add("program app{at}\nneeds {program.needs.map(pick => "lib{pick}").join(" ")}\n")
    text.add("imports {program.imports.map(word => spelling(word)).join(" ")}\n")
  }

  text
}

// Each round adds the libraries that are one need further away, and none is further than the last.
pub fn World.order(self, program: ModelProgram) -> List<Pick> {
  var order = Set.of(program.needs).keys()
  for _ in @libraries {
    order = Set.of(order + order.flat_map(pick => @libraries[pick].needs)).keys()
  }

  order
}

pub fn World.lookups(self, program: ModelProgram) -> List<ModelLookup> {
  order = @order(program)
  @look_up(program.imports, none, order)
    + order.flat_map(pick => @look_up(@libraries[pick].imports, pick, order))
}

fn World.look_up(self, imports: [Word], importer: Pick?, order: [Pick]) -> List<ModelLookup> {
  Set.of(imports).keys().map(word => {
    var lookup = ModelLookup { word, importer }
    for pick in order {
      library = @libraries[pick]
      if lookup.library is none { library.count_search(edit lookup) }
      if library.exports.has(word) {
        if lookup.library is none { lookup.library = pick } else { lookup.hidden.push(pick) }
      } else if lookup.library is none and library.passes(word) {
        lookup.misled.push(pick)
      }
    }

    lookup
  })
}

// A line of an audit's findings: the first lookup with some outcome, and the programs that have it.
pub data ModelFinding { lookup: ModelLookup, programs: List<Int> }

pub fn World.missing(self) -> List<ModelFinding> {
  @outcomes().filter(each => each.lookup.library is none)
}

pub fn World.hidden(self) -> List<ModelFinding> {
  @outcomes().filter(each => not each.lookup.hidden.is_empty())
}

fn World.outcomes(self) -> List<ModelFinding> {
  made = @programs.map(program => @lookups(program))
  var outcomes = List<ModelFinding>()
  for at, lookups in made {
    for lookup in lookups {
      programs = List.filled_by(made.size, other => other).filter(other => {
        (other == at or lookup.importer is not none)
          and made[other].any(each => each.ends_as(lookup))
      })

      if programs[0] == at { outcomes.push(ModelFinding { lookup, programs }) }
    }
  }

  outcomes
}

fn ModelLookup.ends_as(self, other: ModelLookup) -> Bool {
  @word == other.word
    and @importer == other.importer
    and @library == other.library
    and @hidden == other.hidden
}

pub data ModelNameCost { word: Word, lookups: Int = 0, comparisons: Int = 0 }

// Every name that's looked up, with the costliest first.
pub fn World.name_costs(self) -> List<ModelNameCost> {
  var costs = Map<Word, ModelNameCost>()
  for program in @programs {
    for lookup in @lookups(program) {
      edit cost = costs.get_or_insert(lookup.word, ModelNameCost { word: lookup.word })
      cost.lookups += 1
      cost.comparisons += lookup.comparisons()
    }
  }

  costs.values().sorted_by(cost => -cost.comparisons)
}

// A section has a 16-byte header, 8 bytes for each word, and 4 for each bucket and each export.
pub fn World.bytes(self) -> Int {
  @libraries.sum(library => {
    16
      + (8 << library.sizes.words_log2)
      + 4 * library.sizes.buckets
      + 4 * Set.of(library.exports).size
  })
}

pub fn World.least_bytes(self) -> Int {
  var smallest = copy self
  for edit library in smallest.libraries { library.sizes = library.least_sizes() }
  smallest.bytes()
}

// How far a budget is above the least that would do.
pub type Extra = Int where -8 <= it <= 300

// `limit` is what's asked for, if anything, and `bytes` is what the sections may then take.
pub data Budget { limit: Size?, bytes: Int, is_too_small: Bool }

pub fn World.budget(self, extra: Extra?) -> Budget {
  least = @least_bytes()
  limit: Size? = extra.map(bytes => Size(least + bytes))
  bytes = limit else @bytes()
  Budget { limit, bytes, is_too_small: bytes < least }
}

// How the command line asks for it.
pub fn Budget.option(self) -> Text { @limit.map(bytes => "--budget {bytes}") else "" }

// One word is enough for the whole vocabulary.
pub fn ModelLibrary.least_sizes(self) -> ModelSizes {
  quarter = (Set.of(@exports).size + 3) / 4
  ModelSizes { words_log2: 0, buckets: min(max(quarter, 1), @sizes.buckets) }
}

pub fn World.comparisons(self) -> Int {
  @programs.sum(program => @lookups(program).sum(lookup => lookup.comparisons()))
}

pub fn ModelLookup.comparisons(self) -> Int { @filters + @hashes + @names }

fn ModelLibrary.count_search(self, edit lookup: ModelLookup) {
  lookup.filters += 1
  if not @passes(lookup.word) { return }

  for word in Set.of(@exports) {
    if hash(word) % @sizes.buckets != hash(lookup.word) % @sizes.buckets { continue }
    lookup.hashes += 1
    if hash(word) / 2 == hash(lookup.word) / 2 { lookup.names += 1 }
    if word == lookup.word { return }
  }
}

fn ModelLibrary.passes(self, wanted: Word) -> Bool {
  set_bits = @exports.flat_map(word => filter_bits(word, @sizes.words_log2))
  filter_bits(wanted, @sizes.words_log2).all(bit => set_bits.has(bit))
}

// The positions of a word's two bits in the whole filter.
fn filter_bits(word: Word, words_log2: Int) -> List<Int> {
  words = Int(2).pow(words_log2)
  first_bit = hash(word) / 64 % words * 64
  [first_bit + hash(word) % 64, first_bit + hash(word) / (64 * words) % 64]
}

fn hash(word: Word) -> Int {
  var sum = 5381
  for byte in spelling(word).bytes { sum = (sum * 33 + byte) % 4_294_967_296 }
  sum
}

expect hash(0) == hash(1)
  and hash(2) == hash(3)
  and hash(0) != hash(2)
  and hash(0) / 2 == hash(2) / 2
