import ./fixtures { Replayed, replayed }
import ./worlds { Sample, spelling }

test "bindings, hidden definitions and comparisons match the model" (sample: Sample) {
  world = sample.each_world()
  text = world.manifest()
  Replayed { distribution, sections, startups } = replayed(text)
  for at, startup in startups {
    program = distribution.programs[at]
    expected = world.lookups(world.programs[at])
    expect startup.lookups.size == expected.size
    expect startup.cost == Cost {
      filters: expected.sum(lookup => lookup.filters),
      hashes: expected.sum(lookup => lookup.hashes),
      names: expected.sum(lookup => lookup.names),
    }

    for i, lookup in startup.lookups {
      expect lookup.place.map(place => Int(program.order[place]))
        == expected[i].library.map(pick => Int(pick))
      expect lookup.comparisons == expected[i].comparisons()
      if lookup.place is some(place) {
        hidden = hidden_by(sections, program.order, lookup.name, place)
        expect hidden.map(library => Int(library)) == expected[i].hidden.map(pick => Int(pick))
      }
    }
  }
}

test "a trace matches the model in every part" (sample: Sample) {
  world = sample.each_world()
  text = world.manifest()
  Replayed { distribution, sections, .. } = replayed(text)
  for at, program in distribution.programs {
    imports = all_imports(distribution.libraries, program)
    for i, model in world.lookups(world.programs[at]) {
      traced = trace_lookup(sections, program.order, imports[i])
      expect distribution.names.spelling(traced.wanted.name) == spelling(model.word)
      expect traced == Trace {
        wanted: Import { importer: model.importer.map(pick => Size(pick)), name: imports[i].name },
        cost: Cost { filters: model.filters, hashes: model.hashes, names: model.names },
        bound: model.library.map(pick => Size(pick)),
        hidden: model.hidden.map(pick => Size(pick)),
        misled: model.misled.map(pick => Size(pick)),
      }
    }
  }
}

test "a name with the same hash in an earlier library isn't picked up" {
  Replayed { distribution, startups, .. } = replayed("""
    library first
      exports bA
    library second
      exports ab
    program app
      needs first second
      imports ab
    """)

  (program, startup) = (distribution.programs[0], startups[0])
  expect startup.lookups == [Lookup { name: program.imports[0], place: 1, comparisons: 6 }]
  expect startup.cost == Cost { filters: 2, hashes: 2, names: 2 }
}
