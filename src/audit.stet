// Finds the imports that go wrong, and the names that cost the most to look up.
import parallel
import ./loader { exporters, first_exporter_is_bound }
import ./manifest { Manifest }
import ./names { Name }
import ./replay { Startup, are_bound, are_built, hidden_by }
import ./section { Section }

// Programs and libraries are given by their positions in the manifest.
pub data Missing { program: Size, name: Name }
pub data Hidden { program: Size, name: Name, bound: Size, hidden: List<Size> }

// All the lookups of one name, by every program.
pub data NameCost { name: Name, lookups: Int, comparisons: Int }

// The libraries that the program needs and that export the name, in the program's order.
spec fn candidates(distribution: Manifest, program: Int, name: Name) -> List<Size> {
  listed = distribution.programs.get(program) else return []
  exporters(distribution.libraries, listed.order, name)
}

spec fn imports(distribution: Manifest, program: Int, name: Name) -> Bool {
  distribution.programs.get(program) is some(listed) and listed.imports.has(name)
}

// An import is listed just if no library in its program's order exports it.
pub spec fn lists_missing(distribution: Manifest, findings: [Missing]) -> Bool {
  (every found in findings {
    imports(distribution, found.program, found.name)
      and candidates(distribution, found.program, found.name).is_empty()
  })
    and every program, listed in distribution.programs {
      every name in listed.imports {
        if candidates(distribution, program, name).is_empty() {
          findings.has(Missing { program, name })
        }
      }
    }
}

// An import is listed just if several do, and then with the first of them and all of the rest.
pub spec fn lists_hidden(distribution: Manifest, findings: [Hidden]) -> Bool {
  (every found in findings { is_hidden(distribution, found) })
    and every program, listed in distribution.programs {
      every name in listed.imports {
        if candidates(distribution, program, name).size > 1 { mentions(findings, program, name) }
      }
    }
}

// There's a program to check, and each import has exactly one library to come from.
pub spec fn is_clean(distribution: Manifest) -> Bool {
  not distribution.programs.is_empty() and every program, listed in distribution.programs {
    every name in listed.imports { candidates(distribution, program, name).size == 1 }
  }
}

spec fn is_hidden(distribution: Manifest, found: Hidden) -> Bool {
  imports(distribution, found.program, found.name)
    and not found.hidden.is_empty()
    and [found.bound] + found.hidden == candidates(distribution, found.program, found.name)
}

spec fn mentions(findings: [Hidden], program: Int, name: Name) -> Bool {
  any found in findings { found.program == program and found.name == name }
}

pub fn missing_names(distribution: Manifest, startups: [Startup]) -> List<Missing> {
  proved require are_bound(distribution.libraries, distribution.programs, startups)
  claim lists_missing(distribution, result)

  var missing = List<Missing>()
  for program, startup in startups {
    for at, lookup in startup.lookups {
      if lookup.place is none {
        missing.push(Missing { program, name: distribution.programs[program].imports[at] })
      }
    }
  }

  missing
}

pub fn hidden_definitions(
  distribution: Manifest,
  sections: [Section],
  startups: [Startup],
) -> List<Hidden> {
  proved require are_built(distribution.libraries, sections)
  proved require are_bound(distribution.libraries, distribution.programs, startups)
  claim lists_hidden(distribution, result)

  by_program = parallel.filled_by(distribution.programs.size, program => {
    hidden_from(distribution, sections, startups, program)
  })

  var all = List<Hidden>()
  for found in take by_program { all.append(found) }
  all
}

fn hidden_from(
  distribution: Manifest,
  sections: [Section],
  startups: [Startup],
  program: Size,
) -> List<Hidden> {
  require program < distribution.programs.size
  proved require are_built(distribution.libraries, sections)
  proved require are_bound(distribution.libraries, distribution.programs, startups)
  claim every found in result { is_hidden(distribution, found) }
  claim every name in distribution.programs[program].imports {
    if candidates(distribution, program, name).size > 1 { mentions(result, program, name) }
  }

  order = distribution.programs[program].order
  var found = List<Hidden>()
  for at, name in distribution.programs[program].imports {
    proof first_exporter_is_bound(distribution.libraries, order, name)
    place = startups[program].lookups[at].place else continue
    hidden = hidden_by(sections, order, name, place)
    if not hidden.is_empty() {
      found.push(Hidden { program, name, bound: order[place], hidden })
    }
  }

  found
}

// Returns every imported name, with the costliest first. Ties are in order of their first import.
pub fn slowest_names(distribution: Manifest, startups: [Startup]) -> List<NameCost> {
  var costs = List<NameCost>(), positions = List<u32?>.filled(distribution.names.count(), none)
  for program, startup in startups {
    for at, name in distribution.programs[program].imports {
      position = positions[name.id] else u32(costs.size)
      if position == costs.size {
        positions[name.id] = position
        costs.push(NameCost { name, lookups: 0, comparisons: 0 })
      }

      costs[position].lookups += 1
      costs[position].comparisons += startup.lookups[at].comparisons
    }
  }

  costs.sort_by_int(cost => -cost.comparisons)
  costs
}
