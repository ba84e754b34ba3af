// Reads the text that lists a distribution's libraries and programs. README.md gives its format.
import ./entries { Library, Program, is_library_list }
import ./manifest { Manifest, is_name_list }
import ./mistakes { BadLine, Problem }
import ./name_rules { check_name, check_symbol, is_symbol, is_visible }
import ./names { Name, Names }
import ./order { load_order }
import ./sizes { BucketCount, Sizes, WordsLog2 }

pub fn parse(input: [u8]) -> Manifest fails BadLine {
  var parser = Parser { names: Names.new() }, number = 0, words = List<Str>()
  for bytes in (input.strip_prefix("\u{feff}") else input).split('\n') {
    number += 1
    line = bytes.utf8() else fail BadLine { number, problem: :not_utf8 }
    if has_line_break(line.trim()) { fail BadLine { number, problem: :bad_line_ending } }
    words.clear()
    for word in line.words() {
      if word.starts_with("#") { break }
      words.push(word)
    }

    if words.is_empty() { continue }
    parser.read_line(number, words[0], words[1..]) catch problem {
      fail BadLine { number, problem }
    }
  }

  parser.finish()
}

// An editor may show what follows one of these as a new line, which a comment would then swallow.
fn has_line_break(line: Str) -> Bool {
  for char in line.chars {
    if char is '\r' | '\u{b}' | '\u{c}' | '\u{85}' | '\u{2028}' | '\u{2029}' { return true }
  }

  false
}

type Block = nothing_yet | library | program
type LibraryDraft { exports: List<Name> = [], sizes: Sizes? = none, uses: Uses = Uses {} }

// What a library or a program takes from libraries.
type Uses { needs: List<Need> = [], imports: List<Name> = [] }

// A library may be declared after whatever needs it, so these are resolved at the end.
type Need { library: Str, line: Int }

// A library may import a name that it exports, so repeats are looked for in each list by itself.
type Listing = exports | imports

// This is in `last_listed` until some block has listed the name.
const no_block = -1

type Parser {
  names: Names,
  libraries: Map<Text, LibraryDraft> = Map(),
  programs: Map<Text, Uses> = Map(),
  block: Block = :nothing_yet,
  block_name: Text = "",
  block_line: Int = 0,

  // For each symbol that has been checked, by its id, and each Listing: the `block_line` of the
  // last block that had it there.
  last_listed: List<[Int; 2]> = [],
}
  claim every name, _ in @libraries { is_visible(name) }
  claim every name, _ in @programs { is_visible(name) }
  claim every _, draft in @libraries { is_name_list(@names, draft.exports) }
  claim every _, draft in @libraries { is_name_list(@names, draft.uses.imports) }
  claim every _, draft in @programs { is_name_list(@names, draft.imports) }
  claim @last_listed.size <= @names.count()
  claim every name: Name {
    if @names.has(name) and name.id < @last_listed.size { is_symbol(@names.spelling(name)) }
  }
  claim every name in @listed_in_block(:exports) { @is_marked(:exports, name) }
  claim every name in @listed_in_block(:imports) { @is_marked(:imports, name) }

spec fn Parser.listed_in_block(self, listing: Listing) -> List<Name> {
  if @block is :library and @libraries.get(@block_name) is some(draft) {
    return if listing is :exports { draft.exports } else { draft.uses.imports }
  }

  if @block is :program and listing is :imports and @programs.get(@block_name) is some(draft) {
    return draft.imports
  }

  []
}

spec fn Parser.is_marked(self, listing: Listing, name: Name) -> Bool {
  @last_listed.get(name.id) is some(lines) and lines[Int(listing)] == @block_line
}

fn Parser.read_line(edit self, number: Int, keyword: Str, words: [Str]) fails Problem {
  from words

  match keyword {
    "library" | "program" => {
      [name] = words else fail Problem.needs_one_name(keyword)
      check_name(name)
      @block = if keyword == "library" { :library } else { :program }
      (@block_name, @block_line) = (name, number)
      is_new = if @block is :library {
        @libraries.put(name, LibraryDraft {}) is none
      } else {
        @programs.put(name, Uses {}) is none
      }

      if not is_new { fail Problem.declared_twice("{keyword} {name}") }
    }
    "exports" => {
      listed = @new_in_block(:exports, words)
      @library(keyword).exports.extend(listed)
    }
    "sizes" => {
      edit library = @library(keyword)
      if library.sizes is not none { fail Problem.sizes_twice }
      library.sizes = parse_sizes(words)
    }
    "needs" => {
      for name in words { check_name(name) }
      @uses(keyword).needs.append(words.map(library => Need { library, line: number }))
    }
    "imports" => {
      listed = @new_in_block(:imports, words)
      @uses(keyword).imports.extend(listed)
    }
    else => fail Problem.unknown_keyword(keyword)
  }
}

fn Parser.library(edit self, keyword: Str) -> edit LibraryDraft fails Problem {
  if @block is not :library { fail Problem.outside_library(keyword) }
  @libraries.get(@block_name) else panic("a library is added when its block begins")
}

fn Parser.uses(edit self, keyword: Str) -> edit Uses fails Problem {
  match @block {
    :nothing_yet => fail Problem.outside_block(keyword)
    :library => @library(keyword).uses
    :program => @programs.get(@block_name) else panic("a program is added when its block begins")
  }
}

// Returns the names among these that the current block doesn't have in that list yet.
fn Parser.new_in_block(edit self, listing: Listing, words: [Str]) -> List<Name> fails Problem {
  from words
  claim identical(self, Parser { ..old self, names: @names, last_listed: @last_listed })
  claim if succeeds { is_name_list(@names, @listed_in_block(listing) + result) }
  claim if succeeds {
    every name in result { @is_marked(listing, name) }
  }

  var listed = List<Name>()
  for word in words {
    invariant is_name_list(@names, listed)
    invariant every name in listed { @is_marked(listing, name) }

    name = @names.intern(word) else fail Problem.too_many_names

    // Ids are given out in turn, so only a new spelling has the one just past `last_listed`. The
    // check goes by the spelling alone, and a failure ends the parse, so once is enough.
    is_first_mention = name.id == @last_listed.size
    if is_first_mention {
      check_symbol(word)
      @last_listed.push([no_block, no_block])
    }

    last = replace(edit @last_listed[name.id][Int(listing)], @block_line)
    if last != @block_line { listed.push(name) }
  }

  listed
}

fn Parser.finish(take self) -> Manifest fails BadLine {
  if @earliest_unknown_need() is some(need) {
    fail BadLine { number: need.line, problem: :unknown_library(need.library) }
  }

  var positions = Map<Text, Size>()
  for position, name in @libraries.keys() {
    invariant positions.size == position
    invariant every known, at in positions { at < position and @libraries.keys()[at] == known }

    positions[name] = position
  }

  var libraries = List<Library>()
  for name, draft in take @libraries {
    invariant every library in libraries { is_library_list(library.needs, positions.size) }

    sizes = draft.sizes else Sizes.from_linker(draft.exports.size)
    needs = resolve(draft.uses.needs, positions)
    libraries.push(Library {
      name,
      exports: draft.exports,
      sizes,
      needs,
      imports: draft.uses.imports,
    })
  }

  var programs = List<Program>()
  for name, draft in take @programs {
    needs = resolve(draft.needs, positions)
    order = load_order(libraries, needs)
    programs.push(Program { name, needs, order, imports: draft.imports })
  }

  Manifest.new(take @names, libraries, programs)
}

fn Parser.earliest_unknown_need(self) -> Need? {
  unknown = @libraries.filter_map((_, draft) => @first_unknown(draft.uses.needs))
    + @programs.filter_map((_, draft) => @first_unknown(draft.needs))
  unknown.min_by(need => need.line)
}

fn Parser.first_unknown(self, needs: [Need]) -> Need? {
  needs.first_where(need => not @libraries.has(need.library))
}

// A library that's needed twice stays where it's first listed.
fn resolve(needs: [Need], positions: Map<Text, Size>) -> List<Size> {
  proved require every _, position in positions { position < positions.size }
  claim is_library_list(result, positions.size)

  var resolved = Set<Size>()
  for need in needs {
    resolved.add(positions.get(need.library) else panic("an unknown library has been refused"))
  }

  resolved.keys()
}

fn parse_sizes(words: [Str]) -> Sizes fails Problem {
  [first, second] = words else fail Problem.bad_sizes
  word_digits = first.strip_prefix("words=") else fail Problem.bad_sizes
  bucket_digits = second.strip_prefix("buckets=") else fail Problem.bad_sizes

  word_count = word_digits.to_u64() else fail Problem.bad_words
  if not word_count.is_power_of_two() { fail Problem.bad_words }
  words_log2 = WordsLog2.of(word_count.trailing_zeros()) else fail Problem.bad_words
  bucket_count = bucket_digits.parse_digits(10) else fail Problem.bad_buckets
  Sizes { words_log2, buckets: BucketCount.of(bucket_count) else fail Problem.bad_buckets }
}
