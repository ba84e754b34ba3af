// Finds the imports that go wrong, and the names that cost the most to look up.
import parallel
import ./manifest { Manifest, Program }
import ./names { Name }
import ./replay { Startup, hidden_by }
import ./section { Section }

// Programs and libraries are given by their positions in the manifest.
pub data Missing { program: Size, name: Name }
pub data Hidden { program: Size, name: Name, bound: Size, hidden: List<Size> }

// All the lookups of one name, by every program.
pub data NameCost { name: Name, lookups: Int, comparisons: Int }

pub fn missing_names(programs: [Program], startups: [Startup]) -> List<Missing> {
  var missing = List<Missing>()
  for program, startup in startups {
    for at, lookup in startup.lookups {
      if lookup.place is none {
        missing.push(Missing { program, name: programs[program].imports[at] })
      }
    }
  }

  missing
}

pub fn hidden_definitions(
  sections: [Section],
  programs: [Program],
  startups: [Startup],
) -> List<Hidden> {
  by_program = parallel.filled_by(programs.size, program => {
    order = programs[program].order
    var found = List<Hidden>()
    for at, name in programs[program].imports {
      place = startups[program].lookups[at].place else continue
      hidden = hidden_by(sections, order, name, place)
      if not hidden.is_empty() {
        found.push(Hidden { program, name, bound: order[place], hidden })
      }
    }

    found
  })

  var all = List<Hidden>()
  for found in take by_program { all.append(found) }
  all
}

// Returns every imported name, with the costliest first. Ties are in order of their first import.
pub fn slowest_names(distribution: Manifest, startups: [Startup]) -> List<NameCost> {
  var costs = List<NameCost>(), positions = List<u32?>.filled(distribution.names.count(), none)
  for program, startup in startups {
    for at, name in distribution.programs[program].imports {
      position = positions[name.id] else u32(costs.size)
      if position == costs.size {
        positions[name.id] = position
        costs.push(NameCost { name, lookups: 0, comparisons: 0 })
      }

      costs[position].lookups += 1
      costs[position].comparisons += startup.lookups[at].comparisons
    }
  }

  costs.sort_by_int(cost => -cost.comparisons)
  costs
}
