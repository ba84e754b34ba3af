import ./name_rules { invisible_codes }
import ./worlds { Picks, Words, World, spelling }

fn spellings(manifest: Manifest, listed: [Name]) -> Text {
  listed.map(name => "{manifest.names.spelling(name)}").join(" ")
}

test "every part of the format" {
  manifest = parse("""
    # A program may come before its libraries.
    program editor
      needs libui libc
      imports draw malloc  # and a comment

      imports café a#b #and another
    library libc
      exports malloc
      sizes words=4 buckets=7
      exports free
    library libui
      needs libc
      imports free
    """)

  [libc, libui] = manifest.libraries else panic("there are two libraries")
  expect libc.name == "libc" and spellings(manifest, libc.exports) == "malloc free"
  expect libc.sizes == Sizes { words_log2: 2, buckets: 7 }
  expect libui == Library {
    name: "libui",
    exports: [],
    sizes: Sizes.from_linker(0),
    needs: [0],
    imports: [libc.exports[1]],
  }

  [editor] = manifest.programs else panic("there's one program")
  expect editor.name == "editor" and editor.order == [1, 0]
  expect spellings(manifest, editor.imports) == "draw malloc café a#b"
  expect editor.imports[1] == libc.exports[0]
}

test "a repeat counts once, where it's first listed" {
  manifest = parse("""
    library a
      exports x y x
      exports y z
    library b
      exports x
      needs b b a
      needs b
    program a
      needs b a b
      needs a
      imports y x y
    """)

  expect manifest.libraries.map(library => spellings(manifest, library.exports)) == ["x y z", "x"]
  expect manifest.libraries[0].sizes == Sizes.from_linker(3)
  expect manifest.libraries[1].needs == [1, 0]
  expect manifest.programs[0].order == [1, 0]
  expect spellings(manifest, manifest.programs[0].imports) == "y x"
}

test "a library may import what it exports, in any order of lines" {
  manifest = parse("library a\nexports x\nimports x y\nexports x y z\nimports y z x")
  expect spellings(manifest, manifest.libraries[0].exports) == "x y z"
  expect spellings(manifest, manifest.libraries[0].imports) == "x y z"
}

// Each inner list is one line. A program is declared before each library, so that most `needs`
// lines name a later one.
data ModelPair { program: ModelUses, library: ModelUses, exports: List<Words> }
data ModelUses { needs: List<Picks>, imports: List<Words> }

fn needs_lines(lines: [Picks]) -> Text {
  lines.map(picks => "needs {picks.map(pick => "lib{pick}").join(" ")}\n").join("")
}

fn first_needs(lines: [Picks]) -> List<Size> {
  Set.of(lines.flat_map(picks => picks)).map(pick => Size(pick))
}

fn lines_of(keyword: Str, lines: [Words]) -> Text {
  lines.map(words => "{keyword} {words.map(word => spelling(word)).join(" ")}\n").join("")
}

fn first_mentions(lines: [Words]) -> Text {
  Set.of(lines.flat_map(words => words)).map(word => spelling(word)).join(" ")
}

test "each block gets all of its own lines, and no others" (pairs: [ModelPair; 4]) {
  var text = ""
  for at, pair in pairs {
    text.add("program app{at}\n{lines_of("imports", pair.program.imports)}")
    text.add(needs_lines(pair.program.needs))
    text.add("library lib{at}\n{lines_of("exports", pair.exports)}")
    text.add(needs_lines(pair.library.needs) + lines_of("imports", pair.library.imports))
  }

  manifest = parse(text)
  expect manifest.libraries.size == 4 and manifest.programs.size == 4
  for at, pair in pairs {
    (library, program) = (manifest.libraries[at], manifest.programs[at])
    expect library.name == "lib{at}" and program.name == "app{at}"
    expect spellings(manifest, library.exports) == first_mentions(pair.exports)
    expect spellings(manifest, program.imports) == first_mentions(pair.program.imports)
    expect spellings(manifest, library.imports) == first_mentions(pair.library.imports)
    expect program.needs == first_needs(pair.program.needs)
    expect library.needs == first_needs(pair.library.needs)
  }
}

test "a byte order mark, CR LF and tabs aren't part of a name" {
  manifest = parse("\u{feff}library a\r\n\texports\tx\r\n")
  expect manifest.libraries[0].name == "a"
  expect spellings(manifest, manifest.libraries[0].exports) == "x"
}

fn complaint(input: [u8]) -> Text {
  _ = parse(input) catch bad { return "{bad}" }
  "none"
}

test complaint {
  ""                                => "none"
  concat(["\n", [0xff]])            => "line 2: it isn't UTF-8"
  "library a\u{1b}[2J"              => "line 1: a name has a control character"
  "library a\nexports b\u{0}"       => "line 2: a name has a control character"
  "export a"                        => "line 1: expected library, exports, sizes, program, needs or imports, but found export"
  "library"                         => "line 1: library takes exactly one name"
  "program a b"                     => "line 1: program takes exactly one name"
  "library a\nlibrary a"            => "line 2: library a is declared twice"
  "program a\nprogram a"            => "line 2: program a is declared twice"
  "exports a"                       => "line 1: exports belongs under a library"
  "library a\nprogram a\nsizes"     => "line 3: sizes belongs under a library"
  "program a\nlibrary a\nimports b" => "none"
  "library a\nimports b\u{0}"       => "line 2: a name has a control character"
  "# No block yet.\nimports malloc" => "line 2: imports belongs under a library or a program"
  "needs a"                         => "line 1: needs belongs under a library or a program"
  "program a\nneeds b\nlibrary c"   => "line 2: there's no library named b"
}

// The earliest need of an undeclared library is reported, whoever has it.
test complaint {
  "library a\nneeds a c b"                 => "line 2: there's no library named c"
  "library a\nneeds b\nprogram p\nneeds c" => "line 2: there's no library named b"
  "program p\nneeds c\nlibrary a\nneeds b" => "line 2: there's no library named c"
  "program p\nlibrary a\nneeds p"          => "line 3: there's no library named p"
  "library a\nneeds b\nlibrary"            => "line 3: library takes exactly one name"
}

// Only a symbol can have a version, and the first mistake is the one that's reported.
test complaint {
  "library a\nexports x y@@V1 z@V2"   => "line 2: y@@V1 has a version, so list only what's before the @"
  "library a\nimports x@"             => "line 2: x@ has a version, so list only what's before the @"
  "program a@1\nimports a@1"          => "line 2: a@1 has a version, so list only what's before the @"
  "program a\nneeds b\nimports @"     => "line 3: @ has a version, so list only what's before the @"
  "library a\nexports x@V1\u{0}"      => "line 2: a name has a control character"
  "library a@1\nprogram @\nneeds a@1" => "none"
  "library a\nexports x # was x@@V1"  => "none"
}

test "an invisible character is refused in every kind of name, and in any part of it" {
  code = invisible_codes[each(0..invisible_codes.size)]
  char = Char.of(u32(code.parse_digits(16) else panic("it's hex"))) else panic("it's a character")
  for block in ["library", "program"] {
    for start in ["library", "program", "exports x", "imports x", "needs a"] {
      if block == "program" and start == "exports x" { continue }
      for name in ["{char}", "{char}b", "b{char}", "é{char}b", "{char}#"] {
        expect complaint("{block} a\n{start} {name}\n")
          == "line 2: a name has an invisible character, U+{code}"
      }
    }
  }
}

// Within a name, a control character comes first, then the first invisible one, then a version.
test complaint {
  "library a\nexports x@\u{a0}\u{0}"     => "line 2: a name has a control character"
  "library a\nneeds b\u{a0}\u{0}"        => "line 2: a name has a control character"
  "library a\nneeds b\u{0}"              => "line 2: a name has a control character"
  "library a\nexports x@\u{200b}\u{a0}"  => "line 2: a name has an invisible character, U+200B"
  "library a\nexports x@ y\u{a0}"        => "line 2: x@ has a version, so list only what's before the @"
  "library a\nneeds b\nneeds c\u{ad}\nx" => "line 3: a name has an invisible character, U+00AD"
  "\u{feff}library a # b\u{a0}c\u{feff}" => "none"
}

// Unicode ends a line at any of these, as well as at LF.
const other_line_breaks: List<Text> = ["\r", "\u{b}", "\u{c}", "\u{85}", "\u{2028}", "\u{2029}"]

test "no line is taken for part of the one before" (world: World, pick: Size) {
  text = world.manifest()
  lines = text.lines()
  before = 1 + pick % (lines.size - 1)
  ending = each("", " # a comment") + other_line_breaks[each(0..other_line_breaks.size)]
  expect complaint(lines[..before].join("\n") + ending + lines[before..].join("\n"))
    == "line {before}: lines have to end with LF or CR LF"
}

test "a CR or a page break beside an LF changes nothing" (world: World) {
  text = world.manifest()
  ending = each("\r\n", "\r\r\n", "\n\r", "\n\u{c}\n", "\n\u{c}", " # a comment\r\n")
  changed = text.replace("\n", ending)
  expect parse(changed).libraries == parse(text).libraries
  expect parse(changed).programs == parse(text).programs
}

fn sizes_complaint(sizes: Str) -> Text { complaint("library a\nsizes {sizes}") }

test sizes_complaint {
  "words=1048576 buckets=16777216"             => "none"
  "words=1"                                    => "line 2: expected sizes words=N buckets=N"
  "1 1"                                        => "line 2: expected sizes words=N buckets=N"
  "words=1 1"                                  => "line 2: expected sizes words=N buckets=N"
  "words=one buckets=1"                        => "line 2: words has to be a power of two from 1 to 1048576"
  "words=1 buckets=-1"                         => "line 2: buckets has to be from 1 to 16777216"
  "words=0 buckets=1"                          => "line 2: words has to be a power of two from 1 to 1048576"
  "words=6 buckets=1"                          => "line 2: words has to be a power of two from 1 to 1048576"
  "words=2097152 buckets=1"                    => "line 2: words has to be a power of two from 1 to 1048576"
  "words=1 buckets=0"                          => "line 2: buckets has to be from 1 to 16777216"
  "words=1 buckets=16777217"                   => "line 2: buckets has to be from 1 to 16777216"
  "words=1 buckets=1\nsizes words=1 buckets=1" => "line 3: this library already has sizes"
}

test "sizes read back as they're printed" (sizes: Sizes) {
  expect parse("library a\nsizes {sizes}").libraries[0].sizes == sizes
}
