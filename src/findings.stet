// Gathers findings into the lines of a report. One line stands for all the programs in which a
// library's import has the same outcome.

// `program` is the first that has the finding. Programs are given by their positions.
pub data Line<T> { finding: T, program: Size, others: List<Size> = [] }

// Whether some line says that this program has this finding.
pub spec fn reports<T: Key>(lines: [Line<T>], program: Int, finding: T) -> Bool {
  any line in lines {
    line.finding == finding and (line.program == program or line.others.has(program))
  }
}

pub type Findings<T: Key> {
  pub readonly lines: List<Line<T>>,
  shared: Map<T, Size>,  // The position of the line for each finding about a library's import.
}
  claim every finding, position in @shared {
    position < @lines.size and @lines[position].finding == finding
  }

pub fn Findings.new<T: Key>() -> Findings<T> { Findings { lines: [], shared: Map() } }

// `importer` is none for a program's own import, which always gets a line to itself.
pub fn Findings.add<T: Key + Copy>(edit self, program: Size, importer: Size?, take finding: T) {
  // Merging loses nothing, and makes nothing up.
  claim every other: Size {
    every found: T {
      reports(@lines, other, found)
        == (reports(old @lines, other, found) or other == program and found == old finding)
    }
  }

  position = if importer is none {
    @lines.size
  } else {
    @shared.get_or_insert(finding, @lines.size)
  }

  if position == @lines.size {
    @lines.push(Line { finding, program })
  } else {
    @lines[position].others.push(program)
  }
}
