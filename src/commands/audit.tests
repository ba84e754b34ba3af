// The command `audit`: its rankings, its findings and its exit code.
import server/scenarios { CommandResult, run_command }
import ../main { refusal, with_tool }
import ../worlds { ModelFinding, Sample, spelling }
import ./printed { count_or_none, name_list, paragraph }

fn finding_text(found: ModelFinding) -> Text {
  library = found.lookup.importer.map(pick => "lib{pick} in ") else ""
  more = if found.programs.size > 1 { " and {found.programs.size - 1} more" } else { "" }
  "{library}app{found.programs[0]}{more}: {spelling(found.lookup.word)}"
}

// A cut can take away a library that an earlier one needs, and that mistake is reported first.
fn first_unknown_need(lines: [Text]) -> Text? {
  for at, line in lines {
    needs = line.strip_prefix("needs") else continue
    for name in needs.words() {
      if not lines.has("library {name}\n") {
        return "line {at + 1}: there's no library named {name}"
      }
    }
  }

  none
}

test "audit ranks the slowest, lists what's missing or hidden, and suggests sizes" with scenarios {
  with_tool(() => {
    stdout = """
      5 libraries, 4 programs, 49 lookups, 463 comparisons

      Slowest programs: 3 of 4
        comparisons  filters  hashes  names  lookups  program
                188       41     133     14       15  gallery
                148       21     113     14       14  notepad
                 90       33      45     12       12  radio

      Slowest names: 3 of 34
        comparisons  lookups  name
                 35        3  http_get
                 31        1  stat
                 29        1  qsort

      Missing names: 1
        gallery: image_thumbnail

      Hidden definitions: 2
        gallery: checksum from libpollen.so.2 hides libburrow.so.0
        radio: log_message from libburrow.so.0 hides libpetal.so.4

      Budget: 896 bytes
                   bytes  comparisons
        today        896          463
        suggested    800          211

      Suggested sizes: 5
        saved  bytes  per byte  library         today                suggested
            0   -376            libchirp.so.1   words=16 buckets=67  words=1 buckets=3
          231   +152      1.52  libpetal.so.4   words=1 buckets=1    words=2 buckets=37
            5    +16      0.31  libpollen.so.2  words=1 buckets=3    words=1 buckets=7
            8    +56      0.14  libbase.so.1    words=4 buckets=17   words=1 buckets=37
            8    +56      0.14  libburrow.so.0  words=1 buckets=3    words=1 buckets=17

      """
    expect run_command("audit meadow --top 3") == CommandResult { exit_code: 1, stdout }
  })
}

test "--top 0 empties the rankings, and leaves the findings and the changes" with scenarios {
  input = """
    library a
      exports log open
    library b
      exports log
    library c
      exports log close
    program app
      needs a b c
      imports log close gone
    program tool
      needs c
      imports log lost
    """
  with_tool(() => {
    stdout = """
      3 libraries, 2 programs, 5 lookups, 16 comparisons

      Slowest programs: 0 of 2

      Slowest names: 0 of 4

      Missing names: 2
        app: gone
        tool: lost

      Hidden definitions: 2
        app: log from a hides b, c

      Budget: 116 bytes
                   bytes  comparisons
        today        116           16
        suggested    104           16

      Suggested sizes: 3
        saved  bytes  per byte  library  today              suggested
            0     -4            a        words=1 buckets=2  words=1 buckets=1
            0     -4            b        words=1 buckets=2  words=1 buckets=1
            0     -4            c        words=1 buckets=2  words=1 buckets=1

      """
    expect run_command("audit - --top 0", input: input) == CommandResult { exit_code: 1, stdout }
  })
}

test "one line stands for all the programs in which a library's import has the same outcome"
    with scenarios {
  with_tool(() => {
    stdout = """
      5 libraries, 6 programs, 28 lookups, 103 comparisons

      Slowest programs: 6
        comparisons  filters  hashes  names  lookups  program
                 23       13       5      5        5  trace
                 21       13       4      4        5  bench
                 17        9       4      4        5  viewer
                 15        9       3      3        5  zip
                 15        7       4      4        4  late
                 12        8       2      2        4  unzip

      Slowest names: 5
        comparisons  lookups  name
                 40        9  memcpy
                 33        9  malloc
                 20        6  crc_table
                  6        2  inflate
                  4        2  zip_open

      Missing names: 3
        libz in viewer and 3 more: crc_table
        zip: zip_open
        unzip: zip_open

      Hidden definitions: 4
        trace: malloc from libprof hides libc
        libz in trace and 1 more: malloc from libprof hides libc
        bench: malloc from libprof hides libc
        libz in late: malloc from libc hides libprof

      Budget: 184 bytes
                   bytes  comparisons
        today        184          103
        suggested    168          103

      Suggested sizes: 4
        saved  bytes  per byte  library  today              suggested
            0     -4            libc     words=1 buckets=3  words=1 buckets=2
            0     -4            libprof  words=1 buckets=2  words=1 buckets=1
            0     -4            libtab   words=1 buckets=2  words=1 buckets=1
            0     -4            libz     words=1 buckets=2  words=1 buckets=1

      """
    expect run_command("audit profiled") == CommandResult { exit_code: 1, stdout }
  })
}

test "findings aren't merged if they differ in the importer, or in what's hidden or its order"
    with scenarios {
  input = "library a\nexports x\nlibrary b\nexports x\nlibrary c\nexports x\n"
    + "library one\nimports x\nlibrary two\nimports x\n"
    + "program p\nneeds one a b c\nprogram q\nneeds one a c b\nprogram r\nneeds one a b\n"
    + "program s\nneeds two a b c one\n"
  with_tool(() => {
    expect paragraph(run_command("audit -", input: input).stdout, "Hidden") == [
      "Hidden definitions: 7",
      "one in p and 1 more: x from a hides b, c",
      "one in q: x from a hides c, b",
      "one in r: x from a hides b",
      "two in s: x from a hides b, c",
    ]
  })
}

test "a library's import fails an audit as a program's does, if the library is loaded"
    with scenarios {
  start = "library a\nexports x y\nlibrary b\nexports y\nprogram p\nneeds a b c\nlibrary c\n"
  with_tool(() => {
    expect run_command("audit -", input: start + "imports x").exit_code == 0
    expect run_command("audit -", input: start + "imports y").exit_code == 1
    expect run_command("audit -", input: start + "imports z").exit_code == 1
    expect run_command("audit -", input: start + "library idle\nimports y z").exit_code == 0
  })
}

test "audit exits with 1 for a missing name or a hidden definition, and otherwise 0"
    with scenarios {
  libraries = "library a\nexports x y\nlibrary b\nexports y\nprogram p\nneeds a b\n"
  with_tool(() => {
    expect run_command("audit -", input: libraries + "imports x").exit_code == 0
    expect run_command("audit -", input: libraries + "imports y").exit_code == 1
    expect run_command("audit -", input: libraries + "imports z").exit_code == 1
    expect run_command("audit -", input: "program p\nimports x").exit_code == 1
    expect run_command("audit -", input: "program p").exit_code == 0
  })
}

test "a program that needs and imports nothing is audited" with scenarios {
  with_tool(() => {
    stdout = """
      0 libraries, 1 program, 0 lookups, 0 comparisons

      Slowest programs: 1
        comparisons  filters  hashes  names  lookups  program
                  0        0       0      0        0  static

      Slowest names: none

      Missing names: none

      Hidden definitions: none

      Budget: 0 bytes
                   bytes  comparisons
        today          0            0
        suggested      0            0

      Suggested sizes: none

      """
    expect run_command("audit -", input: "program static\n") == CommandResult { stdout }
  })
}

test "audit refuses a manifest with no programs, with libraries or without" with scenarios {
  libraries = "# The programs were never written.\nlibrary libbase\nexports open close\n"
  with_tool(() => {
    expect run_command("audit -", input: each("", libraries))
      == refusal("the manifest has no programs")
  })
}

test "having no programs is reported after a mistake in a line, and before a small budget"
    with scenarios {
  with_tool(() => {
    expect run_command("audit - --budget 1", input: "library a\nlibrary")
      == refusal("line 2: library takes exactly one name")
    expect run_command("audit - --budget 1", input: "library libbase\nexports open close\n")
      == refusal("the manifest has no programs")
  })
}

test "a manifest that's cut short before its first program never passes" (sample: Sample)
    with scenarios {
  lines = sample.each_world().manifest().lines().map(line => "{line}\n")
  first_program =
    lines.find_where(line => line.starts_with("program")) else panic("a world has some")
  with_tool(
    () => for kept in 0..=first_program {
      expect run_command("audit -", input: lines[..kept].join(""))
        == refusal(first_unknown_need(lines[..kept]) else "the manifest has no programs")
    }
  )
}

// The claims stop at the text, so the tests below read it back and compare it with the model.

test "the printed findings and the exit code match the model" (sample: Sample) with scenarios {
  world = sample.each_world()
  missing = world.missing().map(found => finding_text(found))
  hidden = world.hidden().map(found => {
    bound = found.lookup.library else panic("a name that hides another is bound")
    "{finding_text(found)} from lib{bound} hides {name_list("lib", found.lookup.hidden)}"
  })

  definitions = world.hidden().sum(found => found.lookup.hidden.size)
  with_tool(() => {
    // --top mustn't cut the findings short.
    audited = run_command("audit - --top 1", input: world.manifest())
    expect paragraph(audited.stdout, "Missing")
      == ["Missing names: {count_or_none(missing.size)}"] + missing
    expect paragraph(audited.stdout, "Hidden")
      == ["Hidden definitions: {count_or_none(definitions)}"] + hidden
    expect audited.exit_code == if missing.is_empty() and hidden.is_empty() { 0 } else { 1 }
  })
}

test "the printed ranking of programs matches the model" (sample: Sample) with scenarios {
  world = sample.each_world()
  rows = List.filled_by(world.programs.size, at => {
    lookups = world.lookups(world.programs[at])
    counts: List<Int> = [
      lookups.sum(lookup => lookup.comparisons()),
      lookups.sum(lookup => lookup.filters),
      lookups.sum(lookup => lookup.hashes),
      lookups.sum(lookup => lookup.names),
      lookups.size,
    ]

    (counts[0], "{counts.map(count => count.with_commas()).join(" ")} app{at}")
  })

  with_tool(() => {
    audited = run_command("audit -", input: world.manifest())
    expect paragraph(audited.stdout, "Slowest programs")[2..]
      == rows.sorted_by(row => -row.0).map(row => row.1)
  })
}

test "the printed summary and ranking of names match the model" (sample: Sample) with scenarios {
  world = sample.each_world()
  costs = world.name_costs()
  rows = costs.map(cost => "{cost.comparisons.with_commas()} {cost.lookups} {spelling(cost.word)}")
  lookups = costs.sum(cost => cost.lookups).with_noun("lookup")
  summary = "4 libraries, 3 programs, {lookups}, {world.comparisons().with_noun("comparison")}\n"
  with_tool(() => {
    for top in [1, 12] {
      report = run_command("audit - --top {top}", input: world.manifest()).stdout
      expect report.starts_with(summary)

      lines = paragraph(report, "Slowest names")
      shown = if top < rows.size { "{top} of " } else { "" }
      expect lines[0] == "Slowest names: {shown}{count_or_none(rows.size)}"
      expect lines[min(2, lines.size)..] == rows.first_items(top)
    }
  })
}
