import ./manifest
import ./replay { Replay }
import ./worlds { Sample, spelling }

test "the findings match the model" (sample: Sample) {
  world = sample.each_world()
  var missing = List<Text>(), hidden = List<Text>(), costs = Map<Text, (Int, Int)>()
  for at, program in world.programs {
    for lookup in world.lookups(program) {
      name = spelling(lookup.word)
      importer = lookup.importer else -1
      if lookup.library is none { missing.push("{at} {importer} {name}") }
      if lookup.library is some(bound) and not lookup.hidden.is_empty() {
        hidden.push("{at} {importer} {name} {bound} {lookup.hidden}")
      }

      (lookups, comparisons) = costs.get(name) else (0, 0)
      costs[name] = (lookups + 1, comparisons + lookup.comparisons())
    }
  }

  text = world.manifest()
  distribution = manifest.parse(text)
  (names, libraries, programs) = (distribution.names, distribution.libraries, distribution.programs)
  Replay { sections, startups } = replay.run(libraries, distribution.sizes(), programs)

  expect missing_names(distribution, startups).map(
    each => "{each.program} {each.wanted.importer else -1} {names.spelling(each.wanted.name)}"
  ) == missing
  expect hidden_definitions(distribution, sections, startups).map(each => {
    "{each.program} {each.wanted.importer else -1} {names.spelling(each.wanted.name)} {each.bound} {each.hidden}"
  }) == hidden

  expect slowest_names(distribution, startups).map(each => {
    "{names.spelling(each.name)} {(each.lookups, each.comparisons)}"
  })
    == costs.entry_list()
      .sorted_by(entry => -entry.value.1)
      .map(entry => "{entry.key} {entry.value}")
}
