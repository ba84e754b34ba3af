// The command line. Only this module reads or prints.
import cli
import io
import system
import ./manifest { Manifest }
import ./report
import ./section { Section }

// Builds hash sections for the libraries in a manifest, and replays its programs' symbol lookups.
// A manifest of - is read from standard input.
type Command =
  | section(manifest: cli.FileOrDash, library: Text, SectionOptions)  // show one library's layout

data SectionOptions {
  raw: Bool,  // write the section's bytes instead
}

Command is cli.Cli
SectionOptions is cli.Cli

// The command can't be carried out, for a reason that the user can mend.
data Refused { message: Text }

fn main() -> u8 {
  command = cli.read<Command>("symaudit") catch e { return cli.report(e) }
  run(command) catch e {
    message = match e {
      Refused(refused) => refused.message
      manifest.BadLine(bad) => "{bad}"
      io.Error(failure) => "{failure}"
    }

    io.report(2, "symaudit: {system.unquoted_line(message)}")
  }
}

fn run(command: Command) -> u8 {
  match command {
    :section(file, library, options) => with_manifest(file, it => section(it, library, options))
  }
}

fn with_manifest<E>(file: cli.FileOrDash, action: fn(Manifest) -> u8 fails E) -> u8 {
  input = io.reader_or_stdin(file.path()).read_all()
  action(manifest.parse(input))
}

fn section(distribution: Manifest, name: Str, options: SectionOptions) -> u8 {
  library = distribution.libraries.first_where(each => each.name == name)
    else fail Refused { message: "there's no library named {name}" }

  built = Section.new(library.exports, library.sizes)
  print(
    if options.raw {
      built.encode()
    } else {
      report.layout(library, built, distribution.names).into_bytes()
    }
  )
  0
}

fn print(output: [u8]) { io.with_stdout(add => add(output)) }
