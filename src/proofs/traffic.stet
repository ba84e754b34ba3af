// What `visits_by_library` and `traffic` gather, in terms of the loader's searches.
part of forecast

// The searches that one visit stands for.
spec fn searches_in(distribution: Manifest, visit: Visit, library: Int) -> List<Name> {
  program = distribution.programs.get(visit.program) else return []
  reaching(distribution.libraries, program, library)
}

spec fn searches_by(distribution: Manifest, visits: [Visit], library: Int) -> List<Name> {
  visits.flat_map(visit => searches_in(distribution, visit, library))
}

spec fn are_visits_to(distribution: Manifest, visits: [Visit], library: Int) -> Bool {
  every visit in visits {
    distribution.programs.get(visit.program) is some(program)
      and program.order.get(visit.place) == library
  }
}

// Each library's visits stand for all the searches of it by this many programs.
spec fn are_visits(distribution: Manifest, visits: [List<Visit>], programs: Int) -> Bool {
  0 <= programs <= distribution.programs.size
    and visits.size == distribution.libraries.size
    and every library, listed in visits {
      are_visits_to(distribution, listed, library)
        and searches_by(distribution, listed, library)
          == searches_of(distribution.libraries, distribution.programs[..programs], library)
    }
}

spec fn not_exported(exports: [Name], searches: [Name]) -> List<u32> {
  searches.filter(name => not exports.has(name)).map(name => name.hash)
}

spec fn are_hits(exports: [Name], searches: [Name], hits: Map<u32, Int>) -> Bool {
  every name in exports { (hits.get(name.id) else 0) == searches.count_of(name) }
}

spec fn is_traffic(exports: [Name], traffic: Traffic) -> Bool {
  are_hits(exports, traffic.names, traffic.hits)
    and is_permutation(traffic.misses, not_exported(exports, traffic.names))
}

// Where a name binds says whether it reaches a library, and whether it's found there.
proof fn place_decides(libraries: [Library], order: [Size], place: Int, name: Name) {
  require is_library_list(order, libraries.size), 0 <= place < order.size

  spec bound = binding(libraries, order, name) else order.size
  claim is_among(searched(libraries, order, name), order[place]) == (place <= bound)
  claim if place <= bound {
    libraries[order[place]].exports.has(name) == (place == bound)
  }
}
