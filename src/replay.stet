// Replays the lookups that a loader makes as each program starts.
import parallel
import ./manifest { Library, Program }
import ./names { Name }
import ./section { Cost, Section }
import ./sizes { Sizes }

// `place` is the position in the program's order of the library that the import binds to.
pub data Lookup { place: Size?, comparisons: Int }

// One program's start, with a lookup for each of its imports.
pub data Startup { lookups: List<Lookup>, cost: Cost }

pub fn build_sections(libraries: [Library], sizes: [Sizes]) -> List<Section> {
  require sizes.size == libraries.size

  parallel.filled_by(libraries.size, at => Section.new(libraries[at].exports, sizes[at]))
}

pub fn start_all(sections: [Section], programs: [Program]) -> List<Startup> {
  parallel.map(programs, program => start(sections, program))
}

pub fn start(sections: [Section], program: Program) -> Startup {
  var lookups = List<Lookup>(), total = Cost {}
  lookups.reserve(program.imports.size)
  for name in program.imports {
    var cost = Cost {}
    place = bind(sections, program.order, name, edit cost)
    lookups.push(Lookup { place, comparisons: cost.total() })
    total.add(cost)
  }

  Startup { lookups, cost: total }
}

// Returns the place in `order` of the first library that has the name.
pub fn bind(sections: [Section], order: [Size], name: Name, edit cost: Cost) -> Size? {
  for place, library in order {
    if sections[library].search(name, edit cost) is :found { return place }
  }

  none
}

// Returns the libraries after `place` that have the name too. The loader never looks at those, so
// this search costs the program nothing.
pub fn hidden_by(sections: [Section], order: [Size], name: Name, place: Size) -> List<Size> {
  var unpaid = Cost {}, hidden = List<Size>()
  for library in order[place + 1..] {
    if sections[library].search(name, edit unpaid) is :found { hidden.push(library) }
  }

  hidden
}

// One lookup in full. `misled` has the libraries whose filters passed a name that they don't have.
pub data Trace { name: Name, cost: Cost, bound: Size?, hidden: List<Size>, misled: List<Size> }

pub fn trace_lookup(sections: [Section], order: [Size], name: Name) -> Trace {
  var cost = Cost {}
  place = bind(sections, order, name, edit cost)
  passed_over = order[..place else order.size]
  Trace {
    name,
    cost,
    bound: place.map(at => order[at]),
    hidden: if place is some(at) { hidden_by(sections, order, name, at) } else { [] },
    misled: passed_over.filter(library => sections[library].filter.may_contain(name.hash)),
  }
}
