// A distribution's libraries and programs, and what always holds of them once they've been read.
import ./loader { imports_of }
import ./name_rules { is_symbol, is_visible }
import ./names { Name, Names, has_no_repeats }
import ./order { is_load_order }
import ./sizes { Sizes }

// Here and in a Program, other libraries are given by their positions in the manifest.
pub data Library {
  name: Text,
  exports: List<Name>,
  sizes: Sizes,
  needs: List<Size>,
  imports: List<Name>,
}

pub fn Library.least_sizes(self) -> Sizes { Sizes.least(@exports.size, @sizes) }

// `order` has all the libraries that it loads: its own needs, and then those that they lead to.
pub data Program { name: Text, needs: List<Size>, order: List<Size>, imports: List<Name> }

// `importer` is the library that lists the name, or none if it's the program that's starting.
pub data Import { importer: Size?, name: Name }

// What a start looks up: the program's own imports, and then those of each library that it loads.
pub fn Program.all_imports(self, libraries: [Library]) -> List<Import> {
  claim result == imports_of(libraries, self)

  var all = @imports.map(name => Import { importer: none, name })
  for importer in @order {
    all.append(libraries[importer].imports.map(name => Import { importer, name }))
  }

  all
}

pub type Manifest {
  pub readonly names: Names,
  pub readonly libraries: List<Library>,
  pub readonly programs: List<Program>,
}
  claim every library in @libraries { is_valid_library(@names, @libraries, library) }
  claim every program in @programs { is_valid_program(@names, @libraries, program) }

pub fn Manifest.new(
  take names: Names,
  take libraries: List<Library>,
  take programs: List<Program>,
) -> Manifest {
  proved require every library in libraries { is_valid_library(names, libraries, library) }
  proved require every program in programs { is_valid_program(names, libraries, program) }

  Manifest { names, libraries, programs }
}

// The sizes that each library has today.
pub fn Manifest.sizes(self) -> List<Sizes> { @libraries.map(library => library.sizes) }

spec fn is_valid_library(names: Names, libraries: [Library], library: Library) -> Bool {
  is_visible(library.name)
    and is_name_list(names, library.exports)
    and is_name_list(names, library.imports)
    and is_order(library.needs, libraries.size)
}

spec fn is_valid_program(names: Names, libraries: [Library], program: Program) -> Bool {
  is_visible(program.name)
    and is_name_list(names, program.imports)
    and is_order(program.order, libraries.size)
    and is_load_order(libraries, program.needs, program.order)
}

// The names all come from one table, so they compare as their spellings do, and none is repeated.
pub spec fn is_name_list(names: Names, listed: [Name]) -> Bool {
  has_no_repeats(listed)
    and every name in listed { names.has(name) and is_symbol(names.spelling(name)) }
}

pub spec fn is_order(order: [Size], libraries: Int) -> Bool {
  order.all_distinct(library => library) and every library in order { library < libraries }
}
