// The command line. Only this module reads or prints.
import cli
import io
import system
import ./advice { advise }
import ./audit
import ./bindings { Bindings }
import ./loader { imports_of }
import ./manifest { Manifest }
import ./mistakes { BadLine }
import ./parser
import ./plan { bytes_of, comparisons_of }
import ./rebuilds { MinSaving, without_small_changes }
import ./replay
import ./report
import ./section { Section }

// Builds hash sections for the libraries in a manifest, and replays its programs' symbol lookups.
// A manifest of - is read from standard input.
type Command =
  // report slow, missing and hidden names, and suggest sizes
  | audit(manifest: cli.FileOrDash, AuditOptions)
  | lookups(manifest: cli.FileOrDash, program: Text)  // list one program's lookups, slowest first
  | bindings(manifest: cli.FileOrDash, library: Text)  // show what one library's imports bind to
  | section(manifest: cli.FileOrDash, library: Text, SectionOptions)  // show one library's layout

data AuditOptions {
  budget: Size?,   // bytes for all the sections together, in place of what they take today
  top: Size = 10,  // how many of the slowest programs and names to list
  // leave out changes that save fewer than N comparisons, unless that would go over the budget,
  // and those that can't be paid for with N still saved in all
  min_saving: MinSaving?,
}

data SectionOptions {
  raw: Bool,  // write the section's bytes instead
}

Command is cli.Cli
AuditOptions is cli.Cli { budget as "--budget BYTES" }
SectionOptions is cli.Cli

// The command can't be carried out, for a reason that the user can mend.
data Refused { message: Text }

fn main() -> u8 {
  command = cli.read<Command>("symaudit") catch e { return cli.report(e) }
  run(command) catch e {
    message = match e {
      Refused(refused) => refused.message
      BadLine(bad) => "{bad}"
      io.Error(failure) => "{failure}"
    }

    io.report(2, "symaudit: {system.unquoted_line(message)}")
  }
}

fn run(command: Command) -> u8 {
  match command {
    :audit(file, options) => with_manifest(file, it => run_audit(it, options))
    :lookups(file, program) => with_manifest(file, it => show_lookups(it, program))
    :bindings(file, library) => with_manifest(file, it => show_bindings(it, library))
    :section(file, library, options) =>
      with_manifest(file, it => show_section(it, library, options))
  }
}

fn with_manifest<E>(file: cli.FileOrDash, action: fn(Manifest) -> u8 fails E) -> u8 {
  input = io.reader_or_stdin(file.path()).read_all()
  action(parser.parse(input))
}

// Returns 1 if a name is missing or a definition is hidden.
fn run_audit(distribution: Manifest, options: AuditOptions) -> u8 {
  claim if succeeds {
    result == if audit.is_clean(distribution) { 0 } else { 1 }
  }

  // There's no report unless a program was checked.
  claim before print(_) { not distribution.programs.is_empty() }

  // The reports of what's missing and hidden are made from the right lists, and are printed.
  claim before report.missing_names(_, listed) { audit.lists_missing(distribution, listed) }
  claim before report.hidden_definitions(_, listed) { audit.lists_hidden(distribution, listed) }
  claim if succeeds {
    any report.missing_names(_, _) returned text { was_printed(text) }
  }

  claim if succeeds {
    any report.hidden_definitions(_, _) returned text { was_printed(text) }
  }

  // So is the advice, which is for the budget that was asked for.
  claim before advise(_, _, limit) { limit == options.budget }
  claim before report.suggestions(_, shown) {
    last advise returned given
      and if options.min_saving is some(least) {
        shown == without_small_changes(given, least)
      } else {
        shown == given
      }
  }

  // Whatever is left out, the rest keeps to the budget, and is no slower if today's sizes fit it.
  claim before report.suggestions(_, shown) {
    bytes_of(shown.suggested) <= shown.budget
      and (bytes_of(shown.today) > shown.budget
        or comparisons_of(shown.suggested) <= comparisons_of(shown.today))
  }

  claim if succeeds {
    any report.suggestions(_, _) returned text { was_printed(text) }
  }

  // The replay is at today's sizes.
  claim before replay.run(_, sizes, _) {
    sizes == distribution.libraries.map(library => library.sizes)
  }

  programs = distribution.programs
  if programs.is_empty() { fail Refused { message: "the manifest has no programs" } }

  replay.Replay { sections, startups } =
    replay.run(distribution.libraries, distribution.sizes(), programs)
  missing = audit.missing_names(distribution, startups)
  hidden = audit.hidden_definitions(distribution, sections, startups)
  var advice = advise(distribution, startups, options.budget) catch too_small {
    fail Refused {
      message: "the budget is too small: the sections need at least {too_small.least} bytes",
    }
  }

  if options.min_saving is some(least) { advice = without_small_changes(advice, least) }

  print(report.summary(distribution, startups))
  print(report.slow_programs(distribution, startups, options.top))
  print(
    report.slow_names(distribution.names, audit.slowest_names(distribution, startups), options.top)
  )
  print(report.missing_names(distribution, missing))
  print(report.hidden_definitions(distribution, hidden))
  print(report.suggestions(distribution, advice))
  proof audit.clean_if_no_lines(distribution, missing, hidden)
  if missing.is_empty() and hidden.is_empty() { 0 } else { 1 }
}

fn show_lookups(distribution: Manifest, name: Str) -> u8 {
  // The report is made from a true trace of each lookup of that program's start, and is printed.
  claim before report.lookups(_, shown, listed) {
    distribution.programs.has(shown)
      and shown.name == name
      and listed.size == imports_of(distribution.libraries, shown).size
      and every at, wanted in imports_of(distribution.libraries, shown) {
        replay.is_trace(distribution.libraries, shown.order, wanted, listed[at])
      }
  }

  claim if succeeds {
    any report.lookups(_, _, _) returned text { was_printed(text) }
  }

  program = distribution.programs.first_where(each => each.name == name)
    else fail Refused { message: "there's no program named {name}" }

  sections = replay.build_sections(distribution.libraries, distribution.sizes())
  traces = replay.all_imports(distribution.libraries, program)
    .map(wanted => replay.trace_lookup(sections, program.order, wanted))
  print(report.lookups(distribution, program, traces))
  0
}

fn show_bindings(distribution: Manifest, name: Str) -> u8 {
  // The report is made from that library's true bindings, and is printed.
  claim before report.bindings(_, shown, listed) {
    listed.are_of(distribution, shown) and distribution.libraries[shown].name == name
  }

  claim if succeeds {
    result == 0 and any report.bindings(_, _, _) returned text { was_printed(text) }
  }

  library = find_library(distribution, name)
  sections = replay.build_sections(distribution.libraries, distribution.sizes())
  print(report.bindings(distribution, library, Bindings(distribution, sections, library)))
  0
}

fn show_section(distribution: Manifest, name: Str, options: SectionOptions) -> u8 {
  library = distribution.libraries[find_library(distribution, name)]
  built = Section.new(library.exports, library.sizes)
  if options.raw {
    print(built.encode())
  } else {
    print(report.layout(library, built, distribution.names))
  }

  0
}

fn find_library(distribution: Manifest, name: Str) -> Size {
  distribution.libraries.find_where(each => each.name == name)
    else fail Refused { message: "there's no library named {name}" }
}

fn print(output: [u8]) { io.with_stdout(add => add(output)) }

spec fn was_printed(text: [u8]) -> Bool {
  any print(output) returned _ { output == text }
}
