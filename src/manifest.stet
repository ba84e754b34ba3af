// A distribution's libraries and programs, and what always holds of them once they've been read.
import ./entries { Library, Program, is_library_list }
import ./name_rules { is_symbol, is_visible }
import ./names { Name, Names, has_no_repeats }
import ./order { is_load_order }
import ./sizes { Sizes }

pub type Manifest {
  pub readonly names: Names,
  pub readonly libraries: List<Library>,
  pub readonly programs: List<Program>,
}
  claim every library in @libraries { is_valid_library(@names, @libraries, library) }
  claim every program in @programs { is_valid_program(@names, @libraries, program) }

pub fn Manifest.new(
  take names: Names,
  take libraries: List<Library>,
  take programs: List<Program>,
) -> Manifest {
  proved require every library in libraries { is_valid_library(names, libraries, library) }
  proved require every program in programs { is_valid_program(names, libraries, program) }

  Manifest { names, libraries, programs }
}

// The sizes that each library has today.
pub fn Manifest.sizes(self) -> List<Sizes> { @libraries.map(library => library.sizes) }

spec fn is_valid_library(names: Names, libraries: [Library], library: Library) -> Bool {
  is_visible(library.name)
    and is_name_list(names, library.exports)
    and is_name_list(names, library.imports)
    and is_library_list(library.needs, libraries.size)
}

spec fn is_valid_program(names: Names, libraries: [Library], program: Program) -> Bool {
  is_visible(program.name)
    and is_name_list(names, program.imports)
    and is_library_list(program.order, libraries.size)
    and is_load_order(libraries, program.needs, program.order)
}

// The names all come from one table, so they compare as their spellings do, and none is repeated.
pub spec fn is_name_list(names: Names, listed: [Name]) -> Bool {
  has_no_repeats(listed)
    and every name in listed { names.has(name) and is_symbol(names.spelling(name)) }
}
