// The option --min-saving of `audit`.
import server/scenarios { CommandResult, run_command }
import ../main { meadow, with_tool }
import ../worlds { Extra, Sample }
import ./printed {
  ChangeRow, budget_note, change_rows, count_or_none, expect_promises_kept, paragraph,
}

// With bytes to spare, its changes save 69, 17, 10 and 0 comparisons.
const uneven = """
  library libui
    exports ui1 ui2 ui3 ui4 ui5 ui6 ui7 ui8 ui9 ui10 ui11 ui12
    sizes words=1 buckets=1
    needs libc
    imports c3 c7 c8
  library libnet
    exports net1 net2 net3 net4 net5 net6
    sizes words=1 buckets=1
  library libc
    exports c1 c2 c3 c4 c5 c6 c7 c8
    sizes words=1 buckets=2
  library libidle
    exports idle1 idle2 idle3 idle4
  program viewer
    needs libui libnet
    imports ui9 ui10 ui11 ui12 net5 net6 c1
  program editor
    needs libui
    imports ui8 ui11 ui12 c8

  """

// The report has to end with `advice`, and to begin as it does without the option.
fn expect_advice(manifest: [u8], options: Str, min_saving: Int, advice: Str, exit_code: Int = 0) {
  with_tool(() => {
    start = run_command("audit - {options}", input: manifest).stdout.cut_text("Budget").0
    expect run_command("audit - {options} --min-saving {min_saving}", input: manifest)
      == CommandResult { exit_code, stdout: "{start}{advice}" }
  })
}

test "--min-saving leaves out the changes that save less, and keeps one that saves just that"
    with scenarios {
  with_tool(() => {
    stdout = """
      4 libraries, 2 programs, 17 lookups, 161 comparisons

      Slowest programs: 2
        comparisons  filters  hashes  names  lookups  program
                 96       20      64     12       10  viewer
                 65       11      45      9        7  editor

      Slowest names: 10 of 11
        comparisons  lookups  name
                 28        2  ui11
                 28        2  ui12
                 22        3  c8
                 15        2  c7
                 12        1  ui10
                 11        1  ui9
                 11        2  c3
                 11        1  ui8
                  9        1  net5
                  9        1  net6

      Missing names: none

      Hidden definitions: none

      Budget: 600 bytes
                   bytes  comparisons
        today        244          161
        suggested    344           75

      Suggested sizes: 2
        saved  bytes  per byte  library  today              suggested
           69    +64      1.08  libui    words=1 buckets=1  words=1 buckets=17
           17    +36      0.47  libc     words=1 buckets=2  words=1 buckets=11

      """
    expect run_command("audit - --budget 600 --min-saving 17", input: uneven)
      == CommandResult { stdout }
  })
}

test "a change that saves one less than --min-saving is left out" with scenarios {
  advice = """
    Budget: 600 bytes
                 bytes  comparisons
      today        244          161
      suggested    308           92

    Suggested sizes: 1
      saved  bytes  per byte  library  today              suggested
         69    +64      1.08  libui    words=1 buckets=1  words=1 buckets=17

    """
  expect_advice(uneven, "--budget 600", 18, advice)
}

test "--min-saving 0 keeps a change that saves nothing" with scenarios {
  advice = """
    Budget: 600 bytes
                 bytes  comparisons
      today        244          161
      suggested    360           65

    Suggested sizes: 4
      saved  bytes  per byte  library  today              suggested
          0     -8            libidle  words=1 buckets=3  words=1 buckets=1
         69    +64      1.08  libui    words=1 buckets=1  words=1 buckets=17
         17    +36      0.47  libc     words=1 buckets=2  words=1 buckets=11
         10    +24      0.42  libnet   words=1 buckets=1  words=1 buckets=7

    """
  expect_advice(uneven, "--budget 600", 0, advice)
}

test "--min-saving can leave no changes" with scenarios {
  advice = """
    Budget: 244 bytes
                 bytes  comparisons
      today        244          161
      suggested    244          161

    Suggested sizes: none

    """
  expect_advice(uneven, "", 51, advice)
}

test "the bytes of a change that's left out aren't given to another" with scenarios {
  advice = """
    Budget: 312 bytes
                 bytes  comparisons
      today        244          161
      suggested    284           97

    Suggested sizes: 1
      saved  bytes  per byte  library  today              suggested
         64    +40      1.60  libui    words=1 buckets=1  words=1 buckets=11

    """
  expect_advice(uneven, "--budget 312", 20, advice)
}

test "--min-saving leaves the findings and the exit code alone" with scenarios {
  input = uneven
    + "program broken\n  needs libprof libc\n  imports c1 gone\nlibrary libprof\n  exports c1\n"
  with_tool(() => {
    stdout = """
      5 libraries, 3 programs, 19 lookups, 166 comparisons

      Slowest programs: 1 of 3
        comparisons  filters  hashes  names  lookups  program
                 96       20      64     12       10  viewer

      Slowest names: 1 of 12
        comparisons  lookups  name
                 28        2  ui11

      Missing names: 1
        broken: gone

      Hidden definitions: 1
        broken: c1 from libprof hides libc

      Budget: 600 bytes
                   bytes  comparisons
        today        280          166
        suggested    380           80

      Suggested sizes: 2
        saved  bytes  per byte  library  today              suggested
           69    +64      1.08  libui    words=1 buckets=1  words=1 buckets=17
           17    +36      0.47  libc     words=1 buckets=2  words=1 buckets=11

      """
    expect run_command("audit - --budget 600 --top 1 --min-saving 11", input: input)
      == CommandResult { exit_code: 1, stdout }
  })
}

test "--min-saving keeps a small change that pays for a large one" with scenarios {
  advice = """
    Budget: 896 bytes
                 bytes  comparisons
      today        896          463
      suggested    672          232

    Suggested sizes: 2
      saved  bytes  per byte  library        today                suggested
          0   -376            libchirp.so.1  words=16 buckets=67  words=1 buckets=3   needed for the budget
        231   +152      1.52  libpetal.so.4  words=1 buckets=1    words=2 buckets=37

    """
  expect_advice(meadow, "", 100, advice, exit_code: 1)
}

test "--min-saving keeps the fewest small changes, and says why they're there" with scenarios {
  input = """
    library liba
      exports a0
      sizes words=1 buckets=2
    library libb
      exports b0
      sizes words=1 buckets=3
    library libc
      exports c0 c1 c2 c3 c4
      sizes words=1 buckets=1
    library libd
      exports d0 d1 d2 d3
      sizes words=1 buckets=1
    library libe
      exports e0
      sizes words=1 buckets=2
    library libf
      exports f0 f1 f2 f3 f4 f5 f6 f7 f8
      sizes words=1 buckets=11
    program app
      needs liba libb libc libd libe libf
      imports c0 c1 c2 c3 c4 d0 d1 d2 d3 f0 f2 f4 f5 f6 f7
    """
  advice = """
    Budget: 308 bytes
                 bytes  comparisons
      today        308          116
      suggested    308          105

    Suggested sizes: 2
      saved  bytes  per byte  library  today               suggested
         12    +16      0.75  libc     words=1 buckets=1   words=1 buckets=5
         -1    -16            libf     words=1 buckets=11  words=1 buckets=7  needed for the budget

    """
  expect_advice(input, "", 10, advice)
}

test "the last small change that the budget needs is the one that saves the most" with scenarios {
  input = """
    library liba
      exports a0 a1
      sizes words=1 buckets=4
    library libb
      exports b0 b1 b2
      sizes words=2 buckets=2
    library libc
      exports c0 c1 c2
      sizes words=1 buckets=3
    program app
      needs liba libb libc
      imports b0 b1 b2
    """
  advice = """
    Budget: 132 bytes
                 bytes  comparisons
      today        148           13
      suggested    132           12

    Suggested sizes: 2
      saved  bytes  per byte  library  today              suggested
          1     -4            libb     words=2 buckets=2  words=1 buckets=3  needed for the budget
          0    -12            liba     words=1 buckets=4  words=1 buckets=1  needed for the budget

    """
  expect_advice(input, "--budget 132", 50, advice)
}

test "--min-saving lists nothing if paying for a change would undo its saving" with scenarios {
  input = """
    library l0
      exports a0 a1 a2 a3
      sizes words=1 buckets=5
    library l1
      exports b0 b1
      sizes words=1 buckets=1
    program p
      needs l0 l1
      imports a0 a2 a3 b0 b1
    """
  advice = """
    Budget: 96 bytes
                 bytes  comparisons
      today         96           18
      suggested     96           18

    Suggested sizes: none

    """
  expect_advice(input, "", 1, advice)
}

test "if the list would save too little, just the large changes that add no bytes stay"
    with scenarios {
  input = """
    library liba
      exports kill fill write play
      sizes words=2 buckets=1
    library libb
      exports lock mix pan exec
      sizes words=1 buckets=1
    library libc
      exports send sum
      sizes words=1 buckets=1
    library libf
      exports map stat hash draw
      sizes words=1 buckets=7
    program app
      needs liba libb libc libf
      imports kill fill write play lock mix pan exec send sum map stat hash draw
    """
  advice = """
    Budget: 200 bytes
                 bytes  comparisons
      today        200           75
      suggested    200           70

    Suggested sizes: 1
      saved  bytes  per byte  library  today              suggested
          5      0            liba     words=2 buckets=1  words=1 buckets=3

    """
  expect_advice(input, "", 5, advice)
}

test "--min-saving leaves nothing out at the least budget, and doesn't change a refusal"
    with scenarios {
  with_tool(() => {
    budget = each(440, 439)
    var expected = run_command("audit meadow --budget {budget}")

    // These are the two changes that lose comparisons.
    for row_end in ["buckets=67  words=1 buckets=1", "buckets=17   words=1 buckets=7"] {
      expected.stdout = expected.stdout.replace(row_end, "{row_end}  {budget_note}")
    }

    expect run_command("audit meadow --budget {budget} --min-saving 0") == expected
  })
}

test "--min-saving takes a whole number from 0 up, and only audit has it" with scenarios {
  with_tool(() => {
    for bad in ["-1", "few", "1.5", ""] {
      refused = run_command("audit - --min-saving {bad}", input: "program static\n")
      expect refused.exit_code == 2 and refused.stdout == ""
      expect refused.stderr.contains("--min-saving")
    }

    expect run_command("audit meadow --min-saving {Int.max_value()}").stdout
      .ends_with("Suggested sizes: none\n")
    expect run_command("audit --help").stdout.contains("--min-saving N")
    expect run_command("lookups meadow gallery --min-saving 1").exit_code == 2
    expect run_command("bindings meadow libbase.so.1 --min-saving 1").exit_code == 2
    expect run_command("section meadow libbase.so.1 --min-saving 1").exit_code == 2
  })
}

// The claims stop at the text, so the tests below read it back and compare it with the model.

test "--min-saving only takes rows out of the list, and what's left keeps its promises" (
  sample: Sample,
  extra: Extra?,
) with scenarios {
  world = sample.each_world()
  budget = world.budget(extra)
  with_tool(() => {
    whole = run_command("audit - {budget.option()}", input: world.manifest())
    for least in [0, 1, 5] {
      cut = run_command("audit - {budget.option()} --min-saving {least}", input: world.manifest())
      if budget.is_too_small {
        expect cut == whole
        continue
      }

      expect cut.exit_code == whole.exit_code
      expect cut.stdout.cut_text("Budget").0 == whole.stdout.cut_text("Budget").0
      expect_promises_kept(world, budget.bytes, cut.stdout)

      all = change_rows(whole.stdout)
      listed = change_rows(cut.stdout).map(row => ChangeRow { ..row, has_budget_note: false })
      expect paragraph(cut.stdout, "Suggested")[0]
        == "Suggested sizes: {count_or_none(listed.size)}"
      large = all.filter(row => row.saved >= least)
      if world.bytes() + large.sum(row => row.added) <= budget.bytes {
        expect listed == large
      } else {
        expect listed == all.filter(row => large.has(row) or listed.has(row))
          or world.bytes() <= budget.bytes and listed == large.filter(row => row.added <= 0)
      }

      if world.bytes() <= budget.bytes {
        expect listed.is_empty() or listed.sum(row => row.saved) >= least
      }
    }
  })
}

test "each row is worth its rebuild, or else says truly that the budget needs it" (
  sample: Sample,
  extra: Extra,
) with scenarios {
  world = sample.each_world()
  budget = world.budget(Extra(extra.abs()))
  with_tool(() => {
    whole = run_command("audit - {budget.option()}", input: world.manifest()).stdout
    expect not whole.contains(budget_note)
    for least in [0, 1, 5] {
      report = run_command(
        "audit - {budget.option()} --min-saving {least}",
        input: world.manifest(),
      ).stdout
      expect not report.contains(" \n")
      rows = change_rows(report)
      bytes = world.bytes() + rows.sum(row => row.added)
      for row in rows {
        expect row.has_budget_note == (row.saved < least)
        if row.has_budget_note { expect bytes - row.added > budget.bytes }
      }
    }
  })
}
