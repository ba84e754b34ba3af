// Replays the lookups that a loader makes as each program starts.
import parallel
import ./loader { binding, exporters, first_exporter_is_bound }
import ./manifest { Library, Program }
import ./names { Name }
import ./section { Cost, Section }
import ./sizes { Sizes }

// `place` is the position in the program's order of the library that the import binds to.
pub data Lookup { place: Size?, comparisons: Int }

// One program's start, with a lookup for each of its imports.
pub data Startup { lookups: List<Lookup>, cost: Cost }

// A section for each library, and a start for each program.
pub data Replay { sections: List<Section>, startups: List<Startup> }

pub fn run(libraries: [Library], sizes: [Sizes], programs: [Program]) -> Replay {
  require sizes.size == libraries.size

  // An import binds to the first library in order that exports it, or to none if none does. The
  // answer doesn't mention `sizes`, so no choice of them can change a binding.
  claim are_bound(libraries, programs, result.startups)
  claim are_built(libraries, result.sections)

  sections = build_sections(libraries, sizes)
  startups = parallel.map(programs, program => start(sections, program))
  Replay { sections, startups }
}

pub fn build_sections(libraries: [Library], sizes: [Sizes]) -> List<Section> {
  require sizes.size == libraries.size
  claim are_built(libraries, result)

  parallel.filled_by(libraries.size, at => Section.new(libraries[at].exports, sizes[at]))
}

fn start(sections: [Section], program: Program) -> Startup {
  claim is_bound(sections, program, result.lookups)

  var lookups = List<Lookup>(), total = Cost {}
  lookups.reserve(program.imports.size)
  for name in program.imports {
    var cost = Cost {}
    place = bind(sections, program.order, name, edit cost)
    lookups.push(Lookup { place, comparisons: cost.total() })
    total.add(cost)
  }

  Startup { lookups, cost: total }
}

// Returns the place in `order` of the first library that has the name.
fn bind(sections: [Section], order: [Size], name: Name, edit cost: Cost) -> Size? {
  claim is_first(sections, order, name, result)

  for place, library in order {
    if sections[library].search(name, edit cost) is :found { return place }
  }

  none
}

// Returns the libraries after `place` that have the name too. The loader never looks at those, so
// this search costs the program nothing.
pub fn hidden_by(sections: [Section], order: [Size], name: Name, place: Size) -> List<Size> {
  claim result == order[place + 1..].filter(library => has(sections, library, name))
  claim every libraries: List<Library> {
    if are_built(libraries, sections) { result == exporters(libraries, order[place + 1..], name) }
  }

  var unpaid = Cost {}, hidden = List<Size>()
  for library in order[place + 1..] {
    if sections[library].search(name, edit unpaid) is :found { hidden.push(library) }
  }

  hidden
}

// One lookup in full. `misled` has the libraries whose filters passed a name that they don't have.
pub data Trace { name: Name, cost: Cost, bound: Size?, hidden: List<Size>, misled: List<Size> }

pub fn trace_lookup(sections: [Section], order: [Size], name: Name) -> Trace {
  claim every libraries: List<Library> {
    if are_built(libraries, sections) { is_trace(libraries, order, name, result) }
  } by {
    first_exporter_is_bound(libraries, order, name)
  }

  var cost = Cost {}
  place = bind(sections, order, name, edit cost)
  passed_over = order[..place else order.size]
  Trace {
    name,
    cost,
    bound: place.map(at => order[at]),
    hidden: if place is some(at) { hidden_by(sections, order, name, at) } else { [] },
    misled: passed_over.filter(library => sections[library].filter.may_contain(name.hash)),
  }
}

pub spec fn are_bound(libraries: [Library], programs: [Program], startups: [Startup]) -> Bool {
  startups.size == programs.size and every number, program in programs {
    lookups = startups[number].lookups
    lookups.size == program.imports.size and every at, name in program.imports {
      lookups[at].place == binding(libraries, program.order, name)
    }
  }
}

// Each library has a section with just its exports.
pub spec fn are_built(libraries: [Library], sections: [Section]) -> Bool {
  sections.size == libraries.size and every at, library in libraries {
    every name: Name { has(sections, at, name) == library.exports.has(name) }
  }
}

// It binds to the first library that exports the name, and hides all the others that do.
pub spec fn is_trace(libraries: [Library], order: [Size], name: Name, trace: Trace) -> Bool {
  all = exporters(libraries, order, name)
  trace.name == name and trace.bound == all.first() and trace.hidden == all[min(1, all.size)..]
}

spec fn has(sections: [Section], library: Int, name: Name) -> Bool {
  0 <= library < sections.size and sections[library].symbols.has(name)
}

spec fn is_first(sections: [Section], order: [Size], name: Name, place: Size?) -> Bool {
  end = place else order.size
  (place is none or end < order.size and has(sections, order[end], name))
    and every earlier in 0..end { not has(sections, order[earlier], name) }
}

spec fn is_bound(sections: [Section], program: Program, lookups: [Lookup]) -> Bool {
  lookups.size == program.imports.size and every at, name in program.imports {
    is_first(sections, program.order, name, lookups[at].place)
  }
}
