import ./fixtures { Replayed, replayed }
import ./worlds { ModelFinding, Sample, spelling }

fn model_line(found: ModelFinding) -> Text {
  "{found.programs} {found.lookup.importer else -1} {spelling(found.lookup.word)}"
}

fn real_line<T>(distribution: Manifest, line: Line<T>, wanted: Import) -> Text {
  "{[line.program] + line.others} {wanted.importer else -1} {distribution.names.spelling(wanted.name)}"
}

test "the findings match the model" (sample: Sample) {
  world = sample.each_world()
  missing = world.missing().map(found => model_line(found))
  hidden = world.hidden()
    .map(found => "{model_line(found)} {found.lookup.library else -1} {found.lookup.hidden}")
  var costs = Map<Text, (Int, Int)>()
  for program in world.programs {
    for lookup in world.lookups(program) {
      name = spelling(lookup.word)
      (lookups, comparisons) = costs.get(name) else (0, 0)
      costs[name] = (lookups + 1, comparisons + lookup.comparisons())
    }
  }

  text = world.manifest()
  Replayed { distribution, sections, startups } = replayed(text)
  expect missing_names(distribution, startups)
      .map(line => real_line(distribution, line, line.finding))
    == missing
  expect hidden_definitions(distribution, sections, startups).map(line => {
    "{real_line(distribution, line, line.finding.wanted)} {line.finding.bound} {line.finding.hidden}"
  }) == hidden

  expect slowest_names(distribution, startups).map(each => {
    "{distribution.names.spelling(each.name)} {(each.lookups, each.comparisons)}"
  })
    == costs.entry_list()
      .sorted_by(entry => -entry.value.1)
      .map(entry => "{entry.key} {entry.value}")
}
