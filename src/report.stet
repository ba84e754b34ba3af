// The text that the commands print.
import unicode { Align }
import ./advice { Advice }
import ./audit { Hidden, NameCost }
import ./bindings { Bindings }
import ./entries { Import, Library, Program }
import ./filter { shift_for }
import ./findings { Line }
import ./manifest { Manifest }
import ./names { Names }
import ./plan { total_bytes, total_comparisons }
import ./replay { Startup, Trace }
import ./section { Cost, Section, bucket_of, ends_bucket }

pub fn layout(library: Library, section: Section, names: Names) -> Text {
  exports = library.exports.size
  var text = "{library.name}: {exports.with_noun("export")} in "
  text.add("{library.sizes.bytes(exports).with_noun("byte")}, {library.sizes}\n\n")

  filter = section.filter
  bits_set = filter.words.sum(word => Int(word.count_ones()))
  text.add(
    "Filter: {bits_set.with_commas()} of {(64 * filter.words.size).with_commas()} bits set, "
  )
  text.add("shift {shift_for(filter.words_log2)}\n")
  var words = Table.new(["word", "bits"], [:right, :left])
  for at, word in filter.words { words.add(["{at}", word.hex(16)]) }
  text.add(words.text())

  used = section.buckets.count(first => first != 0)
  text.add("\nBuckets: {used.with_commas()} of {section.buckets.size.with_commas()} in use\n")
  var symbols = Table.new(["bucket", "symbol", "stored hash", "name"], [:right, :right])
  for at, name in section.symbols {
    starts_bucket = at == 0 or ends_bucket(section.hashes[at - 1])
    bucket = if starts_bucket { "{bucket_of(name.hash, section.buckets.size)}" } else { "" }
    symbols.add([bucket, "{at + 1}", section.hashes[at].hex(8), names.spelling(name)])
  }

  text + symbols.text()
}

pub fn summary(distribution: Manifest, startups: [Startup]) -> Text {
  libraries = distribution.libraries.size.with_noun("library", "libraries")
  programs = distribution.programs.size.with_noun("program")
  lookups = startups.sum(startup => startup.lookups.size).with_noun("lookup")
  comparisons = startups.sum(startup => startup.cost.total()).with_noun("comparison")
  "{libraries}, {programs}, {lookups}, {comparisons}\n"
}

pub fn slow_programs(distribution: Manifest, startups: [Startup], top: Size) -> Text {
  ranked = List.filled_by(startups.size, at => at).sorted_by(at => -startups[at].cost.total())
  var table = Table.new(cost_headings + ["lookups", "program"], List.filled(5, Align.right))
  for at in ranked.first_items(top) {
    lookups = startups[at].lookups.size.with_commas()
    table.add(cost_cells(startups[at].cost) + [lookups, distribution.programs[at].name])
  }

  heading("Slowest programs", ranked.size, top) + table.text()
}

pub fn slow_names(names: Names, ranked: [NameCost], top: Size) -> Text {
  var table = Table.new(["comparisons", "lookups", "name"], [:right, :right])
  for cost in ranked.first_items(top) {
    table.add([
      cost.comparisons.with_commas(),
      cost.lookups.with_commas(),
      names.spelling(cost.name),
    ])
  }

  heading("Slowest names", ranked.size, top) + table.text()
}

pub fn missing_names(distribution: Manifest, missing: [Line<Import>]) -> Text {
  var text = heading("Missing names", missing.size, missing.size)
  for line in missing {
    text.add(
      "  {whose(distribution, line, line.finding)}: {distribution.names.spelling(line.finding.name)}\n"
    )
  }

  text
}

pub fn hidden_definitions(distribution: Manifest, lines: [Line<Hidden>]) -> Text {
  count = lines.sum(line => line.finding.hidden.size)
  var text = heading("Hidden definitions", count, count)
  for line in lines {
    each = line.finding
    text.add(
      "  {whose(distribution, line, each.wanted)}: {distribution.names.spelling(each.wanted.name)} "
    )
    text.add(
      "from {distribution.libraries[each.bound].name} hides {library_names(distribution, each.hidden)}\n"
    )
  }

  text
}

// Whose import a line is about, as in "viewer" or "libz in viewer and 2 more".
fn whose<T>(distribution: Manifest, line: Line<T>, wanted: Import) -> Text {
  program = distribution.programs[line.program].name
  library = wanted.importer else return program
  more = if line.others.is_empty() { "" } else { " and {line.others.size.with_commas()} more" }
  "{distribution.libraries[library].name} in {program}{more}"
}

pub fn suggestions(distribution: Manifest, advice: Advice) -> Text {
  var totals = Table.new(["", "bytes", "comparisons"], [:left, :right, :right])
  for (label, picks) in [("today", advice.today), ("suggested", advice.suggested)] {
    totals.add([label, total_bytes(picks).with_commas(), total_comparisons(picks).with_commas()])
  }

  changes = advice.changes()

  // The last column is for a note, and its heading is blank.
  var table = Table.new(
    ["saved", "bytes", "per byte", "library", "today", "suggested", ""],
    List.filled(3, Align.right),
  )
  for change in changes {
    table.add([
      change.saved.with_commas(),
      "{if change.added > 0 { "+" } else { "" }}{change.added.with_commas()}",
      change.saved_per_byte().map(rate => rate.to_fixed(2)) else "",
      distribution.libraries[change.library].name,
      "{advice.today[change.library].sizes}",
      "{advice.suggested[change.library].sizes}",
      if advice.payers.has(change.library) { "needed for the budget" } else { "" },
    ])
  }

  "\nBudget: {advice.budget.with_noun("byte")}\n"
    + totals.text()
    + heading("Suggested sizes", changes.size, changes.size)
    + table.text()
}

pub fn lookups(distribution: Manifest, program: Program, traces: [Trace]) -> Text {
  var table = Table.new(cost_headings + ["name", "binds to", "notes"], List.filled(4, Align.right))
  for lookup in traces.sorted_by(each => -each.cost.total()) {
    var notes = List<Text>()
    if lookup.wanted.importer is some(library) {
      notes.push("imported by {distribution.libraries[library].name}")
    }

    if not lookup.hidden.is_empty() {
      notes.push("hides {library_names(distribution, lookup.hidden)}")
    }

    if not lookup.misled.is_empty() {
      notes.push("got past the filter of {library_names(distribution, lookup.misled)}")
    }

    bound = bound_name(distribution, lookup.bound)
    table.add(
      cost_cells(lookup.cost)
        + [distribution.names.spelling(lookup.wanted.name), bound, notes.join("; ")]
    )
  }

  comparisons = traces.sum(each => each.cost.total()).with_noun("comparison")
  order = if program.order.is_empty() {
    "no libraries"
  } else {
    library_names(distribution, program.order)
  }

  "{program.name}: {traces.size.with_noun("lookup")}, {comparisons}\nOrder: {order}\n\n{table.text()}"
}

pub fn bindings(distribution: Manifest, library: Size, found: Bindings) -> Text {
  Library { name, imports, .. } = distribution.libraries[library]
  var table = Table.new(["name", "binds to", "programs"], [])
  for at, rows in found.by_import {
    for bound, programs in rows {
      table.add([
        distribution.names.spelling(imports[at]),
        bound_name(distribution, bound),
        if rows.size == 1 { "(all)" } else { program_names(distribution, programs) },
      ])
    }
  }

  counts = "{imports.size.with_noun("import")}, {found.loaders.size.with_noun("program")}"
  loaders = if found.loaders.is_empty() {
    "no programs"
  } else {
    program_names(distribution, found.loaders)
  }

  "{name}: {counts}\nLoaded by: {loaders}\n\n{table.text()}"
}

fn bound_name(distribution: Manifest, bound: Size?) -> Text {
  if bound is some(library) { distribution.libraries[library].name } else { "(missing)" }
}

fn program_names(distribution: Manifest, programs: [Size]) -> Text {
  programs.map(program => distribution.programs[program].name).join(", ")
}

fn library_names(distribution: Manifest, libraries: [Size]) -> Text {
  libraries.map(library => distribution.libraries[library].name).join(", ")
}

fn heading(title: Str, count: Size, shown: Size) -> Text {
  if count == 0 { return "\n{title}: none\n" }
  if shown < count {
    "\n{title}: {shown.with_commas()} of {count.with_commas()}\n"
  } else {
    "\n{title}: {count.with_commas()}\n"
  }
}

const cost_headings: List<Text> = ["comparisons", "filters", "hashes", "names"]

fn cost_cells(cost: Cost) -> List<Text> {
  [cost.total(), cost.filters, cost.hashes, cost.names].map(count => count.with_commas())
}

type Table { rows: List<List<Text>>, alignments: List<Align> }

fn Table.new(take headings: List<Text>, take alignments: List<Align>) -> Table {
  Table { rows: [headings], alignments }
}

fn Table.add(edit self, take row: List<Text>) { @rows.push(row) }

// The rows are indented. With none, the headings are left out too.
fn Table.text(self) -> Text {
  var text = ""
  if @rows.size == 1 { return text }
  for line in unicode.format_table(@rows, @alignments).lines() { text.add("  {line}\n") }
  text
}
