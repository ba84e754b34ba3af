// The command `lookups`.
import server/scenarios { CommandResult, run_command }
import ../main { refusal, with_tool }
import ../worlds { Sample, spelling }
import ./printed { bound_name, name_list, unpadded }

test "lookups explains each of a program's imports" with scenarios {
  with_tool(() => {
    stdout = """
      gallery: 15 lookups, 188 comparisons
      Order: libpetal.so.4, libpollen.so.2, libburrow.so.0, libbase.so.1

        comparisons  filters  hashes  names  name             binds to        notes
                 31        4      26      1  stat             libbase.so.1    got past the filter of libpetal.so.4
                 29        4      24      1  qsort            libbase.so.1    got past the filter of libpetal.so.4
                 28        3      24      1  http_get         libburrow.so.0  got past the filter of libpetal.so.4
                 27        4      23      0  image_thumbnail  (missing)       got past the filter of libpetal.so.4
                 18        1      16      1  draw_image       libpetal.so.4
                  8        2       5      1  checksum         libpollen.so.2  hides libburrow.so.0
                  6        1       4      1  window_new       libpetal.so.4
                  6        4       1      1  malloc           libbase.so.1
                  6        4       1      1  realloc          libbase.so.1
                  6        4       1      1  free             libbase.so.1
                  6        4       1      1  memcpy           libbase.so.1
                  5        1       3      1  petal_run        libpetal.so.4
                  5        2       2      1  image_scale      libpollen.so.2
                  4        2       1      1  image_load       libpollen.so.2
                  3        1       1      1  petal_init       libpetal.so.4

      """
    expect run_command("lookups meadow gallery") == CommandResult { stdout }
    expect run_command("lookups meadow libbase.so.1")
      == refusal("there's no program named libbase.so.1")
  })
}

test "lookups follows the libraries' needs, and lists their imports too" with scenarios {
  input = """
    program app
      needs a b
      imports paint
    library a
      needs c a
      exports draw
      imports draw log
    library b
      needs d
      exports log
      imports paint
    library c
      needs e a
      exports paint
    library d
      exports paint draw
      imports draw gone
    library e
      needs b
      imports log
    """
  with_tool(() => {
    stdout = """
      app: 7 lookups, 29 comparisons
      Order: a, b, c, d, e

        comparisons  filters  hashes  names  name   binds to   notes
                  5        3       1      1  paint  c          hides d
                  5        3       1      1  paint  c          imported by b; hides d
                  5        5       0      0  gone   (missing)  imported by d
                  4        2       1      1  log    b          imported by a
                  4        2       1      1  log    b          imported by e
                  3        1       1      1  draw   a          imported by a; hides d
                  3        1       1      1  draw   a          imported by d; hides d

      """
    expect run_command("lookups - app", input: input) == CommandResult { stdout }
  })
}

test "lookups counts a repeat once, and notes a filter that an equal hash got past" with scenarios {
  input =
    "library first\r\n\texports\tbA bA\r\nlibrary second\r\n\texports ab open\r\n\texports ab\r\n"
      + "program app\r\n\tneeds first second first\r\n\timports ab open ab\r\n"
  with_tool(() => {
    stdout = """
      app: 2 lookups, 10 comparisons
      Order: first, second

        comparisons  filters  hashes  names  name  binds to  notes
                  6        2       2      2  ab    second    got past the filter of first
                  4        2       1      1  open  second

      """
    expect run_command("lookups - app", input: input) == CommandResult { stdout }
  })
}

test "a program that needs no libraries finds nothing, at no cost" with scenarios {
  input = "library libc\n  exports malloc\nprogram lone\n  imports malloc\n"
  with_tool(() => {
    stdout = """
      lone: 1 lookup, 0 comparisons
      Order: no libraries

        comparisons  filters  hashes  names  name    binds to   notes
                  0        0       0      0  malloc  (missing)

      """
    expect run_command("lookups - lone", input: input) == CommandResult { stdout }
  })
}

// The claims stop at the text, so the tests below read it back and compare it with the model.

test "the printed lookups match the model" (sample: Sample) with scenarios {
  world = sample.each_world()
  program = world.programs[1]
  rows = world.lookups(program).sorted_by(lookup => -lookup.comparisons()).map(lookup => {
    var notes = List<Text>()
    if lookup.importer is some(pick) { notes.push("imported by lib{pick}") }
    if not lookup.hidden.is_empty() { notes.push("hides {name_list("lib", lookup.hidden)}") }
    if not lookup.misled.is_empty() {
      notes.push("got past the filter of {name_list("lib", lookup.misled)}")
    }

    bound = bound_name(lookup)
    counts = "{lookup.comparisons()} {lookup.filters} {lookup.hashes} {lookup.names}"
    unpadded("{counts} {spelling(lookup.word)} {bound} {notes.join("; ")}")
  })

  order = if program.needs.is_empty() {
    "no libraries"
  } else {
    name_list("lib", world.order(program))
  }

  with_tool(() => {
    lines = run_command("lookups - app1", input: world.manifest()).stdout
      .lines()
      .map(line => unpadded(line))
    expect lines[1] == "Order: {order}"
    expect lines[min(4, lines.size)..] == rows
  })
}
