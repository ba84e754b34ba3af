// Gathers findings into the lines of a report. One line stands for all the programs in which a
// library's import has the same outcome.

// `program` is the first that has the finding. Programs are given by their positions.
pub data Line<T> { finding: T, program: Size, others: List<Size> = [] }

// Whether some line says that this program has this finding.
pub spec fn reports<T: Key>(lines: [Line<T>], program: Int, finding: T) -> Bool {
  any line in lines {
    line.finding == finding and (line.program == program or line.others.has(program))
  }
}

// `by_program` has each program's findings. `importer_of` says which library's import one is about,
// or gives none for the program's own.
pub fn gather<T: Key + Copy>(
  take by_program: List<List<T>>,
  importer_of: fn(T) -> Size?,
) -> List<Line<T>> {
  spec all = (old by_program)
  claim every program: Size {
    every finding: T {
      reports(result, program, finding) == (program < all.size and all[program].has(finding))
    }
  }

  var findings = Findings<T>()
  for program, found in take by_program {
    spec earlier = findings.lines
    for at, finding in take found {
      invariant every other: Size {
        every each: T {
          reports(findings.lines, other, each)
            == (reports(earlier, other, each) or other == program and all[program][..at].has(each))
        }
      }

      findings.add(program, importer_of(finding), finding)
    }
  }

  findings.lines
}

type Findings<T: Key> {
  lines: List<Line<T>>,
  shared: Map<T, Size>,  // The position of the line for each finding about a library's import.
}
  claim every finding, position in @shared {
    position < @lines.size and @lines[position].finding == finding
  }

fn Findings.new<T: Key>() -> Findings<T> { Findings { lines: [], shared: Map() } }

// `importer` is none for a program's own import, which always gets a line to itself.
fn Findings.add<T: Key + Copy>(edit self, program: Size, importer: Size?, take finding: T) {
  // Merging loses nothing, and makes nothing up.
  claim every other: Size {
    every found: T {
      reports(@lines, other, found)
        == (reports(old @lines, other, found) or other == program and found == old finding)
    }
  }

  position = if importer is none {
    @lines.size
  } else {
    @shared.get_or_insert(finding, @lines.size)
  }

  if position == @lines.size {
    @lines.push(Line { finding, program })
  } else {
    @lines[position].others.push(program)
  }
}
