// Runs the real main on a simulated machine. The tests here are of what the commands have in
// common, and each command's own are in commands/.
import server/scenarios { CommandResult, run_command, start_command }
import ./commands/printed { paragraph }

pub const meadow: [u8] = embed "../examples/meadow.txt"
const profiled: [u8] = embed "../examples/profiled.txt"

// The machine has the manifests of examples/, as the files meadow and profiled.
pub fn with_tool(scene: fn()) {
  scenarios.run(main, autostart: false, files: [("meadow", meadow), ("profiled", profiled)], scene)
}

pub fn refusal(message: Str) -> CommandResult {
  CommandResult { exit_code: 2, stderr: "symaudit: {message}\n" }
}

test "only audit needs a manifest to have programs" with scenarios {
  input = "library libbase\nexports open close\n"
  with_tool(() => {
    stdout = """
      libbase: 2 exports in 40 bytes, words=1 buckets=2

      Filter: 4 of 64 bits set, shift 6
        word  bits
           0  0080020028000000

      Buckets: 1 of 2 in use
        bucket  symbol  stored hash  name
             1       1  7c9bd776     open
                     2  0f3b9a5b     close

      """
    expect run_command("section - libbase", input: input) == CommandResult { stdout }
    expect run_command("lookups - tool", input: input) == refusal("there's no program named tool")
  })
}

test "a mistake is explained, and exits with 2" with scenarios {
  with_tool(() => {
    expect run_command("section x a") == refusal("\"x\": no such file or folder")
    expect run_command("section meadow a") == refusal("there's no library named a")
    expect run_command("section - a", input: "\nlibrary")
      == refusal("line 2: library takes exactly one name")
    expect run_command("audit -", input: "# No block yet.\nimports malloc\nprogram app\n")
      == refusal("line 2: imports belongs under a library or a program")
    expect run_command("section meadow").exit_code == 2
  })
}

test "a mistake anywhere in the manifest is refused, with its line" with scenarios {
  lone_cr = "library libc\nprogram app\n  needs libc # the C library\r  imports gone\n"
  twice = "program app\n  needs libgone\nlibrary libc\nlibrary libc\n"
  six_words = "library libc\n  exports malloc\n  sizes words=6 buckets=1\n"
  escape = "library libc\nprogram app\n  needs libc\u{1b}[2J\n"
  with_tool(() => {
    expect run_command("audit -", input: lone_cr)
      == refusal("line 3: lines have to end with LF or CR LF")
    expect run_command("audit -", input: twice) == refusal("line 4: library libc is declared twice")
    expect run_command("section - libc", input: six_words)
      == refusal("line 3: words has to be a power of two from 1 to 1048576")
    expect run_command("bindings - libc", input: escape)
      == refusal("line 3: a name has a control character")
  })
}

test "needing an undeclared library is a mistake, even in a library that nothing loads"
    with scenarios {
  input = "program app\nneeds libc\nlibrary libidle\nneeds libc libgone\nlibrary libc\n"
    + "program late\nneeds liblost\n"
  with_tool(() => {
    expect run_command("audit -", input: input)
      == refusal("line 4: there's no library named libgone")
  })
}

test "an export with a version is refused, and so can't hide a finding" with scenarios {
  input = "library prof\n  exports malloc\nlibrary c\n  exports malloc@@V1\n"
    + "program p\n  needs prof c\n  imports malloc\n"
  with_tool(() => {
    command = each("audit -", "lookups - p", "bindings - c", "section - prof")
    expect run_command(command, input: input)
      == refusal("line 4: malloc@@V1 has a version, so list only what's before the @")
  })
}

test "an import with a version is refused, though nothing loads its library" with scenarios {
  input =
    "library z\n  needs c\n  imports free malloc@V1\nlibrary c\n  exports malloc\u{200b} free\n"
  with_tool(() => {
    expect run_command("bindings - z", input: input)
      == refusal("line 3: malloc@V1 has a version, so list only what's before the @")
  })
}

test "a no-break space between two exports is refused, and so can't hide a finding" with scenarios {
  input = "library a\n  exports open\u{a0}close\nlibrary b\n  exports open close\n"
    + "program p\n  needs a b\n  imports open\n"
  with_tool(() => {
    command = each("audit -", "lookups - p", "bindings - b", "section - b")
    expect run_command(command, input: input)
      == refusal("line 2: a name has an invisible character, U+00A0")
  })
}

test "a comment may hold anything that's invisible, and a library's or program's name an @"
    with scenarios {
  input = "\u{feff}# From ann@example, a\u{a0}note\u{200b}\n"
    + "library ssl@3\n  exports café open # was open@@V1\n"
    + "program getty@\n  needs ssl@3\n  imports open café\n"
  with_tool(() => {
    stdout = """
      getty@: 2 lookups, 7 comparisons
      Order: ssl@3

        comparisons  filters  hashes  names  name  binds to  notes
                  4        1       2      1  open  ssl@3
                  3        1       1      1  café  ssl@3

      """
    expect run_command("lookups - getty@", input: input) == CommandResult { stdout }
  })
}

test "a manifest whose lines end with CR alone is refused" with scenarios {
  with_tool(() => {
    expect run_command("audit -", input: meadow.utf8_lossy().replace("\n", "\r"))
      == refusal("line 1: lines have to end with LF or CR LF")
  })
}

test "a reader that goes away ends the tool with 141" with scenarios {
  with_tool(() => {
    process = start_command("section meadow libbase.so.1")
    process.close_output()
    expect process.wait_for_exit(1m) == 141
  })
}

test "a long name is printed whole" with scenarios {
  name = "_ZN".repeat(400)
  with_tool(() => {
    manifest = "program p\nimports {name}"
    expect paragraph(run_command("audit -", input: manifest).stdout, "Missing")[1] == "p: {name}"
    expect run_command("lookups - p", input: manifest).stdout.ends_with(" {name}  (missing)\n")
  })
}
