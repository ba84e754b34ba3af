// Works out which libraries a program loads, and the order that its lookups search them in.
import ./entries { Library, is_library_list }

// The order begins with the program's own needs, and grows breadth first.
pub fn load_order(libraries: [Library], needs: [Size]) -> List<Size> {
  proved require is_library_list(needs, libraries.size)
  proved require every library in libraries { is_library_list(library.needs, libraries.size) }
  claim is_load_order(libraries, needs, result)

  var order = copy needs, loaded = Set.of(needs), at = 0
  while at < order.size {
    invariant is_reached(libraries, needs, order)
    invariant every library: Size { loaded.has(library) == order.has(library) }
    invariant at <= order.size
      and every done in 0..at { has_needs_of(libraries, order, order[done]) }

    spec earlier = order
    for number, needed in libraries[order[at]].needs {
      invariant is_reached(libraries, needs, order)
      invariant every library: Size { loaded.has(library) == order.has(library) }
      invariant earlier.size <= order.size and order[..earlier.size] == earlier
      invariant every each in needs_of(libraries, earlier[at])[..number] { order.has(each) }

      if loaded.add(needed) { order.push(needed) }
    }

    at += 1
  }

  order
}

spec fn needs_of(libraries: [Library], library: Int) -> List<Size> {
  listed = libraries.get(library) else return []
  listed.needs
}

// Nothing is loaded without a reason, and nothing that's needed is left out.
pub spec fn is_load_order(libraries: [Library], needs: [Size], order: [Size]) -> Bool {
  is_reached(libraries, needs, order)
    and every library in order { has_needs_of(libraries, order, library) }
}

// The program's own needs come first, and each library after those is needed by an earlier one.
spec fn is_reached(libraries: [Library], needs: [Size], order: [Size]) -> Bool {
  is_library_list(order, libraries.size)
    and needs.size <= order.size
    and order[..needs.size] == needs
    and every at in needs.size..order.size {
      any earlier in 0..at { needs_of(libraries, order[earlier]).has(order[at]) }
    }
}

spec fn has_needs_of(libraries: [Library], order: [Size], library: Int) -> Bool {
  every needed in needs_of(libraries, library) { order.has(needed) }
}

// Whether a program's needs lead to a library by way of this many others.
pub spec fn reaches(libraries: [Library], needs: [Size], library: Size, between: Int) -> Bool {
  if between <= 0 { return needs.has(library) }
  any last: Size {
    needs_of(libraries, last).has(library) and reaches(libraries, needs, last, between - 1)
  }
}

// So a program loads every library that its needs reach, however long the way is,
pub proof fn loads_all_reached(libraries: [Library], needs: [Size], order: [Size], between: Int) {
  require is_load_order(libraries, needs, order)
  claim every library: Size {
    if reaches(libraries, needs, library, between) { order.has(library) }
  }

  if between > 0 { loads_all_reached(libraries, needs, order, between - 1) }
}

// and no other.
pub proof fn loads_only_reached(libraries: [Library], needs: [Size], order: [Size], at: Int) {
  require is_load_order(libraries, needs, order), 0 <= at < order.size
  claim any between in 0..=at { reaches(libraries, needs, order[at], between) }
  decreases at

  if at < needs.size {
    // It's one of the program's own needs.
    prove reaches(libraries, needs, order[at], 0)
  } else if order[..at].find_where(each => needs_of(libraries, each).has(order[at]))
      is some(earlier) {
    loads_only_reached(libraries, needs, order, earlier)
    prove every between in 0..=earlier {
      if reaches(libraries, needs, order[earlier], between) {
        reaches(libraries, needs, order[at], between + 1)
      }
    }
  }
}
