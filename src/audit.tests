import ./fixtures { Replayed, replayed }
import ./worlds { ModelFinding, Sample, spelling }

fn model_line(found: ModelFinding) -> Text {
  "{found.programs} {found.lookup.importer else -1} {spelling(found.lookup.word)}"
}

fn real_line<T>(distribution: Manifest, line: Line<T>, wanted: Import) -> Text {
  "{[line.program] + line.others} {wanted.importer else -1} {distribution.names.spelling(wanted.name)}"
}

test "the findings match the model" (sample: Sample) {
  world = sample.each_world()
  missing = world.missing().map(found => model_line(found))
  hidden = world.hidden()
    .map(found => "{model_line(found)} {found.lookup.library else -1} {found.lookup.hidden}")

  text = world.manifest()
  Replayed { distribution, sections, startups } = replayed(text)
  expect missing_names(distribution, startups)
      .map(line => real_line(distribution, line, line.finding))
    == missing
  expect hidden_definitions(distribution, sections, startups).map(line => {
    "{real_line(distribution, line, line.finding.wanted)} {line.finding.bound} {line.finding.hidden}"
  }) == hidden

  expect slowest_names(distribution, startups).map(cost => {
    "{distribution.names.spelling(cost.name)} {cost.lookups} {cost.comparisons}"
  }) == world.name_costs().map(cost => "{spelling(cost.word)} {cost.lookups} {cost.comparisons}")
}
