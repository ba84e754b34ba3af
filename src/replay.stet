// Replays the lookups that a loader makes as each program starts.
import parallel
import ./entries { Import, Library, Program }
import ./loader {
  binding, cost_in, exporters, first_exporter_is_bound, imports_of, looked_up, lookup_cost,
  searched, section_bytes, start_cost,
}
import ./names { Name, has_no_repeats }
import ./section { Cost, Section }
import ./sizes { Sizes }

// `place` is the position in the program's order of the library that the import binds to.
// The forecast reads each of these once for every library in that order, so keep them small.
pub data Lookup { name: Name, place: Size?, comparisons: Int }

// One program's start, with a lookup for each of its own and its libraries' imports.
pub data Startup { lookups: List<Lookup>, cost: Cost }

// A section for each library, and a start for each program.
pub data Replay { sections: List<Section>, startups: List<Startup> }

pub fn run(libraries: [Library], sizes: [Sizes], programs: [Program]) -> Replay {
  require sizes.size == libraries.size

  // An import binds to the first library in order that exports it, or to none if none does. The
  // answer doesn't mention `sizes`, so no choice of them can change a binding.
  claim are_bound(libraries, programs, result.startups)
  claim are_built(libraries, result.sections)
  claim every at, library in libraries {
    result.sections[at].length() == section_bytes(library.exports, sizes[at])
  }

  // Each lookup and each start has the count that a loader would have at these sizes.
  claim if every library in libraries { has_no_repeats(library.exports) } {
    every number, program in programs {
      is_counted(libraries, sizes, program, result.startups[number])
    }
  }

  sections = build_sections(libraries, sizes)
  startups = parallel.map(
    programs,
    program => start(
      sections,
      program.order,
      all_imports(libraries, program).map(wanted => wanted.name),
    ),
  )
  prove every number, program in programs {
    every at, name in looked_up(libraries, program) {
      if are_sized(libraries, sizes, sections) {
        startups[number].lookups[at].comparisons
          == lookup_cost(libraries, sizes, program.order, name)
      }
    }
  } by {
    if are_sized(libraries, sizes, sections) {
      costs_agree(
        libraries,
        sizes,
        sections,
        program.order,
        name,
        startups[number].lookups[at].place,
      )
    }
  }

  Replay { sections, startups }
}

pub fn build_sections(libraries: [Library], sizes: [Sizes]) -> List<Section> {
  require sizes.size == libraries.size
  claim are_built(libraries, result)
  claim every at, library in libraries {
    result[at].length() == section_bytes(library.exports, sizes[at])
  }

  claim if every library in libraries { has_no_repeats(library.exports) } {
    are_sized(libraries, sizes, result)
  }

  parallel.filled_by(libraries.size, at => Section.new(libraries[at].exports, sizes[at]))
}

// What a start looks up: the program's own imports, and then those of each library that it loads.
pub fn all_imports(libraries: [Library], program: Program) -> List<Import> {
  claim result == imports_of(libraries, program)

  var all = program.imports.map(name => Import { importer: none, name })
  for importer in program.order {
    all.append(libraries[importer].imports.map(name => Import { importer, name }))
  }

  all
}

fn start(sections: [Section], order: [Size], names: [Name]) -> Startup {
  claim is_bound(sections, order, names, result.lookups)
  claim result.cost.exact_total() == result.lookups.sum(lookup => lookup.comparisons)
  claim every at, lookup in result.lookups {
    lookup.comparisons == cost_up_to(sections, order, names[at], lookup.place)
  }

  var lookups = List<Lookup>(), total = Cost {}
  lookups.reserve(names.size)
  for name in names {
    var cost = Cost {}
    place = bind(sections, order, name, edit cost)
    lookups.push(Lookup { name, place, comparisons: cost.total() })
    total.add(cost)
  }

  Startup { lookups, cost: total }
}

// Returns the place in `order` of the first library that has the name.
fn bind(sections: [Section], order: [Size], name: Name, edit cost: Cost) -> Size? {
  claim is_first(sections, order, name, result)
  claim cost.exact_total() == (old cost).exact_total() + cost_up_to(sections, order, name, result)

  for place, library in order {
    invariant cost.exact_total()
      == (old cost).exact_total() + order[..place].sum(each => cost_of(sections, each, name))

    if sections[library].search(name, edit cost) is :found { return place }
  }

  none
}

// Returns the library that a name binds to, for a caller that doesn't count comparisons.
pub fn bound_library(sections: [Section], order: [Size], name: Name) -> Size? {
  claim every libraries: List<Library> {
    if are_built(libraries, sections) { result == exporters(libraries, order, name).first() }
  } by {
    first_exporter_is_bound(libraries, order, name)
  }

  var unpaid = Cost {}
  bind(sections, order, name, edit unpaid).map(place => order[place])
}

// Returns the libraries after `place` that have the name too. The loader never looks at those, so
// this search costs the program nothing.
pub fn hidden_by(sections: [Section], order: [Size], name: Name, place: Size) -> List<Size> {
  claim result == order[place + 1..].filter(library => has(sections, library, name))
  claim every libraries: List<Library> {
    if are_built(libraries, sections) { result == exporters(libraries, order[place + 1..], name) }
  }

  var unpaid = Cost {}, hidden = List<Size>()
  for library in order[place + 1..] {
    if sections[library].search(name, edit unpaid) is :found { hidden.push(library) }
  }

  hidden
}

// One lookup in full. `misled` has the libraries whose filters passed a name that they don't have.
pub data Trace { wanted: Import, cost: Cost, bound: Size?, hidden: List<Size>, misled: List<Size> }

pub fn trace_lookup(sections: [Section], order: [Size], wanted: Import) -> Trace {
  claim every libraries: List<Library> {
    if are_built(libraries, sections) { is_trace(libraries, order, wanted, result) }
  } by {
    first_exporter_is_bound(libraries, order, wanted.name)
  }

  name = wanted.name
  var cost = Cost {}
  place = bind(sections, order, name, edit cost)
  passed_over = order[..place else order.size]
  Trace {
    wanted,
    cost,
    bound: place.map(at => order[at]),
    hidden: if place is some(at) { hidden_by(sections, order, name, at) } else { [] },
    misled: passed_over.filter(library => sections[library].filter.may_contain(name.hash)),
  }
}

pub spec fn are_bound(libraries: [Library], programs: [Program], startups: [Startup]) -> Bool {
  startups.size == programs.size and every number, program in programs {
    lookups = startups[number].lookups
    names = looked_up(libraries, program)
    lookups.size == names.size and every at, name in names {
      lookups[at].name == name and lookups[at].place == binding(libraries, program.order, name)
    }
  }
}

// Each library has a section with just its exports.
pub spec fn are_built(libraries: [Library], sections: [Section]) -> Bool {
  sections.size == libraries.size and every at, library in libraries {
    every name: Name { has(sections, at, name) == library.exports.has(name) }
  }
}

// And a search of it costs what one should at that library's sizes.
pub spec fn are_sized(libraries: [Library], sizes: [Sizes], sections: [Section]) -> Bool {
  are_built(libraries, sections) and every at, section in sections {
    every name: Name { section.cost_of(name) == cost_in(libraries, sizes, at, name) }
  }
}

pub spec fn is_counted(
  libraries: [Library],
  sizes: [Sizes],
  program: Program,
  startup: Startup,
) -> Bool {
  startup.cost.exact_total() == start_cost(libraries, sizes, program)
    and startup.lookups.size == looked_up(libraries, program).size
    and every at, name in looked_up(libraries, program) {
      startup.lookups[at].comparisons == lookup_cost(libraries, sizes, program.order, name)
    }
}

// It binds to the first library that exports the name, and hides all the others that do.
pub spec fn is_trace(libraries: [Library], order: [Size], wanted: Import, trace: Trace) -> Bool {
  all = exporters(libraries, order, wanted.name)
  trace.wanted == wanted and trace.bound == all.first() and trace.hidden == all[min(1, all.size)..]
}

spec fn has(sections: [Section], library: Int, name: Name) -> Bool {
  0 <= library < sections.size and sections[library].symbols.has(name)
}

spec fn cost_of(sections: [Section], library: Int, name: Name) -> Int {
  if 0 <= library < sections.size { sections[library].cost_of(name) } else { 0 }
}

spec fn cost_up_to(sections: [Section], order: [Size], name: Name, place: Size?) -> Int {
  end = min((place else order.size) + 1, order.size)
  order[..end].sum(library => cost_of(sections, library, name))
}

proof fn costs_agree(
  libraries: [Library],
  sizes: [Sizes],
  sections: [Section],
  order: [Size],
  name: Name,
  place: Size?,
) {
  require are_sized(libraries, sizes, sections), place == binding(libraries, order, name)
  claim cost_up_to(sections, order, name, place) == lookup_cost(libraries, sizes, order, name)

  sum_same(
    searched(libraries, order, name),
    library => cost_of(sections, library, name),
    library => cost_in(libraries, sizes, library, name),
  )
}

spec fn is_first(sections: [Section], order: [Size], name: Name, place: Size?) -> Bool {
  end = place else order.size
  (place is none or end < order.size and has(sections, order[end], name))
    and every earlier in 0..end { not has(sections, order[earlier], name) }
}

spec fn is_bound(sections: [Section], order: [Size], names: [Name], lookups: [Lookup]) -> Bool {
  lookups.size == names.size and every at, name in names {
    lookups[at].name == name and is_first(sections, order, name, lookups[at].place)
  }
}
