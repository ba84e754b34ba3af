// The command `bindings`.
import server/scenarios { CommandResult, run_command }
import ../main { refusal, with_tool }
import ../worlds { Pick, Sample, spelling }
import ./printed { bound_name, name_list, unpadded }

test "bindings shows what a library's imports bind to in each program" with scenarios {
  with_tool(() => {
    stdout = """
      libz: 3 imports, 6 programs
      Loaded by: viewer, trace, zip, bench, late, unzip

        name       binds to   programs
        malloc     libc       viewer, zip, late, unzip
        malloc     libprof    trace, bench
        memcpy     libc       (all)
        crc_table  (missing)  viewer, zip, bench, unzip
        crc_table  libtab     trace, late

      """
    expect run_command("bindings profiled libz") == CommandResult { stdout }
    expect run_command("bindings profiled viewer") == refusal("there's no library named viewer")
  })
}

test "bindings has no rows for a library that nothing loads, or that imports nothing"
    with scenarios {
  no_programs = "library libz\nneeds libc\nimports malloc\nlibrary libc\nexports malloc\n"
  with_tool(() => {
    expect run_command("bindings - libz", input: no_programs)
      == CommandResult { stdout: "libz: 1 import, 0 programs\nLoaded by: no programs\n\n" }
    expect run_command("bindings - libc", input: no_programs + "program app\nneeds libz")
      == CommandResult { stdout: "libc: 0 imports, 1 program\nLoaded by: app\n\n" }
  })
}

// The claims stop at the text, so the tests below read it back and compare it with the model.

test "the printed bindings match the model" (sample: Sample, library: Pick) with scenarios {
  world = sample.each_world()
  imports = Set.of(world.libraries[library].imports)
  loaders = List
    .filled_by(world.programs.size, at => at)
    .filter(at => world.order(world.programs[at]).has(library))
  var rows = List<Text>()
  for word in imports {
    var by_bound = Map<Text, List<Int>>()
    for at, program in world.programs {
      for lookup in world.lookups(program) {
        if lookup.importer != library or lookup.word != word { continue }
        by_bound.get_or_insert(bound_name(lookup), []).push(at)
      }
    }

    for bound, programs in by_bound {
      rows.push(
        "{spelling(word)} {bound} {if programs == loaders { "(all)" } else { name_list("app", programs) }}"
      )
    }
  }

  with_tool(() => {
    shown = run_command("bindings - lib{library}", input: world.manifest())
    lines = shown.stdout.lines().map(line => unpadded(line))
    expect shown.exit_code == 0
    expect lines[..3] == [
      "lib{library}: {imports.size.with_noun("import")}, {loaders.size.with_noun("program")}",
      "Loaded by: {if loaders.is_empty() { "no programs" } else { name_list("app", loaders) }}",
      "",
    ]
    expect lines[min(4, lines.size)..] == rows
  })
}
