// What a manifest says of one library or one program.
import ./names { Name }
import ./sizes { Sizes }

// Here and in a Program, other libraries are given by their positions in the manifest.
pub data Library {
  name: Text,
  exports: List<Name>,
  sizes: Sizes,
  needs: List<Size>,
  imports: List<Name>,
}

pub fn Library.least_sizes(self) -> Sizes { Sizes.least(@exports.size, @sizes) }

// `order` has all the libraries that it loads: its own needs, and then those that they lead to.
pub data Program { name: Text, needs: List<Size>, order: List<Size>, imports: List<Name> }

// `importer` is the library that lists the name, or none if it's the program that's starting.
pub data Import { importer: Size?, name: Name }

// Each of these is the position of one of `count` libraries, and none is repeated.
pub spec fn is_library_list(listed: [Size], count: Int) -> Bool {
  listed.all_distinct(library => library) and every library in listed { library < count }
}
