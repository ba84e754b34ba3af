// The same comparisons, added up library by library instead of program by program.
part of loader

proof fn lookup_by_library(libraries: [Library], sizes: [Sizes], visited: [Size], name: Name) {
  require is_library_list(visited, libraries.size)
  claim visited.sum(library => cost_in(libraries, sizes, library, name))
    == range_list(0, libraries.size)
      .sum(library => cost_if_among(libraries, sizes, visited, library, name))

  if visited.last() is some(last) {
    earlier = visited[..visited.size - 1]
    lookup_by_library(libraries, sizes, earlier, name)
    sum_differs_at(
      range_list(0, libraries.size),
      last,
      library => cost_if_among(libraries, sizes, visited, library, name),
      library => cost_if_among(libraries, sizes, earlier, library, name),
    )
  }
}

spec fn cost_if_among(
  libraries: [Library],
  sizes: [Sizes],
  visited: [Size],
  library: Int,
  name: Name,
) -> Int {
  if is_among(visited, library) { cost_in(libraries, sizes, library, name) } else { 0 }
}

spec fn share_of_start(
  libraries: [Library],
  sizes: [Sizes],
  program: Program,
  library: Int,
) -> Int {
  reaching(libraries, program, library).sum(name => cost_in(libraries, sizes, library, name))
}

proof fn start_by_library(libraries: [Library], sizes: [Sizes], program: Program) {
  require is_library_list(program.order, libraries.size)
  claim start_cost(libraries, sizes, program) == range_list(0, libraries.size)
    .sum(library => share_of_start(libraries, sizes, program, library))

  all = range_list(0, libraries.size)
  prove every name in looked_up(libraries, program) {
    lookup_cost(libraries, sizes, program.order, name) == all.sum(
      library => cost_if_among(
        libraries,
        sizes,
        searched(libraries, program.order, name),
        library,
        name,
      )
    )
  } by {
    lookup_by_library(libraries, sizes, searched(libraries, program.order, name), name)
  }

  sum_by_rows_or_columns(
    looked_up(libraries, program),
    all,
    (name, library) => cost_if_among(
      libraries,
      sizes,
      searched(libraries, program.order, name),
      library,
      name,
    ),
    name => lookup_cost(libraries, sizes, program.order, name),
    library => share_of_start(libraries, sizes, program, library),
  )
}

proof fn library_by_program(
  libraries: [Library],
  sizes: [Sizes],
  programs: [Program],
  library: Int,
) {
  require sizes.size == libraries.size, 0 <= library < libraries.size
  claim library_cost(libraries, programs, library, sizes[library])
    == programs.sum(program => share_of_start(libraries, sizes, program, library))

  if programs.size > 0 {
    library_by_program(libraries, sizes, programs[..programs.size - 1], library)
  }
}

// One library's sizes change its own comparisons, and no other's.
pub proof fn total_by_library(libraries: [Library], sizes: [Sizes], programs: [Program]) {
  require sizes.size == libraries.size,
    every program in programs { is_library_list(program.order, libraries.size) }
  claim total_cost(libraries, sizes, programs) == range_list(0, libraries.size)
    .sum(library => library_cost(libraries, programs, library, sizes[library]))

  all = range_list(0, libraries.size)
  prove every program in programs {
    start_cost(libraries, sizes, program)
      == all.sum(library => share_of_start(libraries, sizes, program, library))
  } by {
    start_by_library(libraries, sizes, program)
  }

  prove every library in all {
    library_cost(libraries, programs, library, sizes[library])
      == programs.sum(program => share_of_start(libraries, sizes, program, library))
  } by {
    library_by_program(libraries, sizes, programs, library)
  }

  sum_by_rows_or_columns(
    programs,
    all,
    (program, library) => share_of_start(libraries, sizes, program, library),
    program => start_cost(libraries, sizes, program),
    library => library_cost(libraries, programs, library, sizes[library]),
  )
}
