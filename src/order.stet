// Works out which libraries a program loads, and the order that its lookups search them in.
import ./manifest { Library }

// The order begins with the program's own needs, and grows breadth first.
pub fn load_order(libraries: [Library], needs: [Size]) -> List<Size> {
  var order = copy needs, loaded = Set.of(needs), at = 0
  while at < order.size {
    for needed in libraries[order[at]].needs {
      if loaded.add(needed) { order.push(needed) }
    }

    at += 1
  }

  order
}
