// Works out what one library's imports bind to, across the programs that load it.
import parallel
import ./loader { candidates }
import ./manifest { Manifest }
import ./names { Name }
import ./replay { are_built, bound_library }
import ./section { Section }

// The programs in which one name binds to each library, or to none, with the earliest program's
// first. Programs and libraries are given by their positions in the manifest.
pub type Rows = Map<Size?, List<Size>>

// `loaders` has the programs that load the library.
pub data Bindings { loaders: List<Size>, by_import: List<Rows> }

pub fn Bindings.new(distribution: Manifest, sections: [Section], library: Size) -> Bindings {
  require library < distribution.libraries.size
  proved require are_built(distribution.libraries, sections)
  claim result.are_of(distribution, library)

  programs = distribution.programs
  loaders =
    List<Size>.filled_by(programs.size, at => at).filter(at => programs[at].order.has(library))
  by_import = parallel.map(distribution.libraries[library].imports, name => {
    rows_of(distribution, sections, loaders, name)
  })

  Bindings { loaders, by_import }
}

fn rows_of(distribution: Manifest, sections: [Section], loaders: [Size], name: Name) -> Rows {
  proved require are_built(distribution.libraries, sections)
  claim are_rows(distribution, loaders, name, result)

  var rows = Rows()
  for at, program in loaders {
    invariant are_rows(distribution, loaders[..at], name, rows)

    bound = bound_library(sections, distribution.programs[program].order, name)
    rows.get_or_insert(bound, []).push(program)
  }

  rows
}

// The loaders are just the programs that load the library, and each of its imports has its rows.
pub spec fn Bindings.are_of(self, distribution: Manifest, library: Int) -> Bool {
  listed = distribution.libraries.get(library) else return false
  (every program: Size {
    @loaders.has(program) == loads(distribution, program, library)
  })
    and @by_import.size == listed.imports.size
    and every at, name in listed.imports { are_rows(distribution, @loaders, name, @by_import[at]) }
}

// Each loader is in the row of the library that the name binds to there, and in no other row.
spec fn are_rows(distribution: Manifest, loaders: [Size], name: Name, rows: Rows) -> Bool {
  (every program in loaders { rows.has(bound_in(distribution, program, name)) })
    and every bound, programs in rows {
      not programs.is_empty()
        and programs == loaders.filter(program => bound_in(distribution, program, name) == bound)
    }
}

spec fn loads(distribution: Manifest, program: Int, library: Int) -> Bool {
  distribution.programs.get(program) is some(listed)
    and any each in listed.order { each == library }
}

spec fn bound_in(distribution: Manifest, program: Int, name: Name) -> Size? {
  candidates(distribution, program, name).first()
}
