// The sizes that `audit` suggests, and its option --budget.
import server/scenarios { CommandResult, run_command }
import ../main { refusal, with_tool }
import ../worlds { Extra, Sample }
import ./printed { expect_promises_kept }

// A line that exports the names from `prefix`1 on.
fn numbered_exports(prefix: Str, count: Size) -> Text {
  "exports {List.filled_by(count, at => "{prefix}{at + 1}").join(" ")}\n"
}

test "a library that no listed program needs keeps room for its exports" with scenarios {
  input = "library libbase\nexports open close\nlibrary libcodec\n"
    + numbered_exports("codec", 41)
    + "program tool\nneeds libbase\nimports open\n"
  with_tool(() => {
    stdout = """
      2 libraries, 1 program, 1 lookup, 3 comparisons

      Slowest programs: 1
        comparisons  filters  hashes  names  lookups  program
                  3        1       1      1        1  tool

      Slowest names: 1
        comparisons  lookups  name
                  3        1  open

      Missing names: none

      Hidden definitions: none

      Budget: 400 bytes
                   bytes  comparisons
        today        400            3
        suggested    276            3

      Suggested sizes: 2
        saved  bytes  per byte  library   today               suggested
            0     -4            libbase   words=1 buckets=2   words=1 buckets=1
            0   -120            libcodec  words=4 buckets=37  words=2 buckets=11

      """
    expect run_command("audit -", input: input) == CommandResult { stdout }
  })
}

test "a library keeps room for the exports that no listed program imports" with scenarios {
  input = "library libcodec\n"
    + numbered_exports("codec", 70)
    + "program player\nneeds libcodec\nimports codec1\n"
  with_tool(() => {
    stdout = """
      1 library, 1 program, 1 lookup, 3 comparisons

      Slowest programs: 1
        comparisons  filters  hashes  names  lookups  program
                  3        1       1      1        1  player

      Slowest names: 1
        comparisons  lookups  name
                  3        1  codec1

      Missing names: none

      Hidden definitions: none

      Budget: 628 bytes
                   bytes  comparisons
        today        628            3
        suggested    400            3

      Suggested sizes: 1
        saved  bytes  per byte  library   today               suggested
            0   -228            libcodec  words=8 buckets=67  words=4 buckets=18

      """
    expect run_command("audit -", input: input) == CommandResult { stdout }
  })
}

test "the least budget gives the least sizes, and a byte less is refused" with scenarios {
  with_tool(() => {
    expected = """
      Budget: 440 bytes
                   bytes  comparisons
        today        896          463
        suggested    440          480

      Suggested sizes: 4
        saved  bytes  per byte  library         today                suggested
            2     -4            libpollen.so.2  words=1 buckets=3    words=1 buckets=2
            0     -4            libburrow.so.0  words=1 buckets=3    words=1 buckets=2
           -1   -384            libchirp.so.1   words=16 buckets=67  words=1 buckets=1
          -18    -64            libbase.so.1    words=4 buckets=17   words=1 buckets=7

      """
    expect run_command("audit meadow --budget 440").stdout.ends_with(expected)
    expect run_command("audit meadow --budget 439")
      == refusal("the budget is too small: the sections need at least 440 bytes")
    expect run_command("audit meadow --budget=-1").exit_code == 2
    expect run_command("audit meadow --budget {1 << 56}").stdout.contains("suggested")
  })
}

test "the least sizes go by the number of exports, or by today's sizes if those are less"
    with scenarios {
  input = "library liba\nsizes words=8 buckets=67\n{numbered_exports("a", 32)}"
    + "library libb\nsizes words=8 buckets=67\n{numbered_exports("b", 33)}"
    + "library libc\nsizes words=1 buckets=67\n{numbered_exports("c", 65)}"
    + "library libd\nsizes words=8 buckets=2\n{numbered_exports("d", 65)}"
    + "library libe\nsizes words=2 buckets=5\n"
    + "program tool\nneeds liba libb libc libd libe\nimports a32 b33 c65 d65\n"
  with_tool(() => {
    stdout = """
      5 libraries, 1 program, 4 lookups, 54 comparisons

      Slowest programs: 1
        comparisons  filters  hashes  names  lookups  program
                 54       10      40      4        4  tool

      Slowest names: 4
        comparisons  lookups  name
                 38        1  d65
                  7        1  c65
                  5        1  b33
                  4        1  a32

      Missing names: none

      Hidden definitions: none

      Budget: 1,080 bytes
                   bytes  comparisons
        today      1,908           54
        suggested  1,080           70

      Suggested sizes: 5
        saved  bytes  per byte  library  today               suggested
            0    -32            libd     words=8 buckets=2   words=4 buckets=2
            0    -24            libe     words=2 buckets=5   words=1 buckets=1
           -3   -280            libb     words=8 buckets=67  words=2 buckets=9
           -5   -292            liba     words=8 buckets=67  words=1 buckets=8
           -8   -200            libc     words=1 buckets=67  words=1 buckets=17

      """
    expect run_command("audit - --budget 1080", input: input) == CommandResult { stdout }
    expect run_command("audit - --budget 1079", input: input)
      == refusal("the budget is too small: the sections need at least 1080 bytes")
  })
}

test "the counts and the suggested sizes take in the libraries' lookups" with scenarios {
  input = """
    library libgui
      needs libdraw
      exports window
      imports draw1 draw2 draw3 draw4 draw5 draw6 draw7 draw8 draw9 draw10 draw11 draw12
    library libdraw
      sizes words=1 buckets=1
      exports draw1 draw2 draw3 draw4 draw5 draw6 draw7 draw8 draw9 draw10 draw11 draw12
    library libidle
      imports nowhere
    program one
      needs libgui
      imports window
    program two
      needs libgui
      imports window draw12
    """
  with_tool(() => {
    stdout = """
      3 libraries, 2 programs, 27 lookups, 259 comparisons

      Slowest programs: 2
        comparisons  filters  hashes  names  lookups  program
                137       27      91     19       14  two
                122       25      79     18       13  one

      Slowest names: 10 of 13
        comparisons  lookups  name
                 45        3  draw12
                 30        2  draw11
                 26        2  draw10
                 24        2  draw8
                 24        2  draw9
                 20        2  draw6
                 20        2  draw7
                 16        2  draw4
                 16        2  draw5
                 12        2  draw2

      Missing names: none

      Hidden definitions: none

      Budget: 200 bytes
                   bytes  comparisons
        today        140          259
        suggested    176          113

      Suggested sizes: 2
        saved  bytes  per byte  library  today              suggested
            0     -4            libgui   words=1 buckets=2  words=1 buckets=1
          146    +40      3.65  libdraw  words=1 buckets=1  words=1 buckets=11

      """
    expect run_command("audit - --budget 200", input: input) == CommandResult { stdout }
  })
}

// The claims stop at the text, so the tests below read it back and compare it with the model.

test "each printed suggestion does in the model what its row says" (sample: Sample, extra: Extra?)
    with scenarios {
  world = sample.each_world()
  budget = world.budget(extra)
  with_tool(() => {
    audited = run_command("audit - --top 1 {budget.option()}", input: world.manifest())
    if budget.is_too_small {
      least = world.least_bytes()
      expect audited == refusal("the budget is too small: the sections need at least {least} bytes")
      return
    }

    expect_promises_kept(world, budget.bytes, audited.stdout)
  })
}
