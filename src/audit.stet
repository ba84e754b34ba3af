// Finds the imports that go wrong, and the names that cost the most to look up.
import parallel
import ./entries { Import }
import ./findings { Line, gather, reports }
import ./loader { candidates, first_exporter_is_bound, imports_of }
import ./manifest { Manifest }
import ./names { Name }
import ./replay { Startup, all_imports, are_bound, are_built, hidden_by }
import ./section { Section }

// Libraries are given by their positions in the manifest.
pub data Hidden { wanted: Import, bound: Size, hidden: List<Size> }

// All the lookups of one name, by every program.
pub data NameCost { name: Name, lookups: Int, comparisons: Int }

// The program's own imports, and those of the libraries that it loads.
spec fn imports(distribution: Manifest, program: Int) -> List<Import> {
  listed = distribution.programs.get(program) else return []
  imports_of(distribution.libraries, listed)
}

// An import is listed for a program just if no library in that program's order exports it.
pub spec fn lists_missing(distribution: Manifest, lines: [Line<Import>]) -> Bool {
  every program: Size {
    every wanted: Import {
      reports(lines, program, wanted) == is_missing(distribution, program, wanted)
    }
  }
}

// An import is listed just if several do, and then with the first of them and all of the rest.
pub spec fn lists_hidden(distribution: Manifest, lines: [Line<Hidden>]) -> Bool {
  every program: Size {
    every found: Hidden {
      reports(lines, program, found) == is_hidden(distribution, program, found)
    }
  }
}

// There's a program to check, and each import has exactly one library to come from.
pub spec fn is_clean(distribution: Manifest) -> Bool {
  not distribution.programs.is_empty() and every program, _ in distribution.programs {
    every wanted in imports(distribution, program) {
      candidates(distribution, program, wanted.name).size == 1
    }
  }
}

// An audit is clean just when it has no findings to list.
pub proof fn clean_if_no_lines(
  distribution: Manifest,
  missing: [Line<Import>],
  hidden: [Line<Hidden>],
) {
  require lists_missing(distribution, missing), lists_hidden(distribution, hidden)
  require not distribution.programs.is_empty()
  claim is_clean(distribution) == (missing.is_empty() and hidden.is_empty())

  if missing.first() is some(line) {
    prove reports(missing, line.program, line.finding)
  } else if hidden.first() is some(line) {
    prove reports(hidden, line.program, line.finding)
  } else {
    prove every program, _ in distribution.programs {
      every wanted in imports(distribution, program) {
        candidates(distribution, program, wanted.name).size == 1
      }
    } by {
      all = candidates(distribution, program, wanted.name)
      if all.size > 1 {
        prove not reports(hidden, program, Hidden { wanted, bound: all[0], hidden: all[1..] })
      }
    }
  }
}

spec fn is_missing(distribution: Manifest, program: Int, wanted: Import) -> Bool {
  imports(distribution, program).has(wanted)
    and candidates(distribution, program, wanted.name).is_empty()
}

spec fn is_hidden(distribution: Manifest, program: Int, found: Hidden) -> Bool {
  imports(distribution, program).has(found.wanted)
    and not found.hidden.is_empty()
    and [found.bound] + found.hidden == candidates(distribution, program, found.wanted.name)
}

pub fn missing_names(distribution: Manifest, startups: [Startup]) -> List<Line<Import>> {
  proved require are_bound(distribution.libraries, distribution.programs, startups)
  claim lists_missing(distribution, result)

  by_program = parallel.filled_by(distribution.programs.size, program => {
    missing_from(distribution, startups, program)
  })

  gather(by_program, wanted => wanted.importer)
}

fn missing_from(distribution: Manifest, startups: [Startup], program: Size) -> List<Import> {
  require program < distribution.programs.size
  proved require are_bound(distribution.libraries, distribution.programs, startups)
  claim every wanted: Import {
    result.has(wanted) == is_missing(distribution, program, wanted)
  }

  var found = List<Import>()
  for at, wanted in all_imports(distribution.libraries, distribution.programs[program]) {
    invariant every each: Import {
      found.has(each)
        == (imports(distribution, program)[..at].has(each)
          and is_missing(distribution, program, each))
    }

    if startups[program].lookups[at].place is none { found.push(wanted) }
  }

  found
}

pub fn hidden_definitions(
  distribution: Manifest,
  sections: [Section],
  startups: [Startup],
) -> List<Line<Hidden>> {
  proved require are_built(distribution.libraries, sections)
  proved require are_bound(distribution.libraries, distribution.programs, startups)
  claim lists_hidden(distribution, result)

  by_program = parallel.filled_by(distribution.programs.size, program => {
    hidden_from(distribution, sections, startups, program)
  })

  gather(by_program, found => found.wanted.importer)
}

fn hidden_from(
  distribution: Manifest,
  sections: [Section],
  startups: [Startup],
  program: Size,
) -> List<Hidden> {
  require program < distribution.programs.size
  proved require are_built(distribution.libraries, sections)
  proved require are_bound(distribution.libraries, distribution.programs, startups)
  claim every found: Hidden { result.has(found) == is_hidden(distribution, program, found) }

  order = distribution.programs[program].order
  var found = List<Hidden>()
  for at, wanted in all_imports(distribution.libraries, distribution.programs[program]) {
    invariant every each: Hidden {
      found.has(each)
        == (imports(distribution, program)[..at].has(each.wanted)
          and is_hidden(distribution, program, each))
    }

    proof first_exporter_is_bound(distribution.libraries, order, wanted.name)
    place = startups[program].lookups[at].place else continue
    hidden = hidden_by(sections, order, wanted.name, place)
    if not hidden.is_empty() { found.push(Hidden { wanted, bound: order[place], hidden }) }
  }

  found
}

// Returns every imported name, with the costliest first. Ties are in order of their first lookup.
pub fn slowest_names(distribution: Manifest, startups: [Startup]) -> List<NameCost> {
  var costs = List<NameCost>(), positions = List<u32?>.filled(distribution.names.count(), none)
  for startup in startups {
    for lookup in startup.lookups {
      name = lookup.name
      position = positions[name.id] else u32(costs.size)
      if position == costs.size {
        positions[name.id] = position
        costs.push(NameCost { name, lookups: 0, comparisons: 0 })
      }

      costs[position].lookups += 1
      costs[position].comparisons += lookup.comparisons
    }
  }

  costs.sort_by_int(cost => -cost.comparisons)
  costs
}
