import ./manifest
import ./replay { Replay }
import ./worlds { Pick, World }

fn forecasts_for(text: Str) -> List<Forecast> {
  distribution = manifest.parse(text)
  today = replay.run(distribution.libraries, distribution.sizes(), distribution.programs)
  forecast_all(distribution, today.startups)
}

// Changes one library's sizes to each of its choices in turn, and replays everything.
fn check_against_replays(text: Str, library: Size) {
  distribution = manifest.parse(text)
  forecasts = forecasts_for(text)
  others = forecasts.sum(each => each.today.comparisons) - forecasts[library].today.comparisons
  var sizes = distribution.sizes()
  expect forecasts[library].today.sizes == sizes[library]
  for choice in forecasts[library].choices {
    sizes[library] = choice.sizes
    Replay { sections, startups } = replay.run(distribution.libraries, sizes, distribution.programs)
    expect others + choice.comparisons == startups.sum(startup => startup.cost.total())
    expect choice.bytes == sections[library].encode().size
  }
}

test "every forecast is what a replay counts" (world: World, library: Pick) {
  check_against_replays(world.manifest(), library)
}

test "hashes that are equal, or differ in the lowest bit, are forecast exactly" {
  // The 40 others fill the smallest filter, so that the misses reach the buckets.
  others = List.filled_by(40, i => "other_{i * 7919}").join(" ")
  for exports in ["ab", "ab bA", "ab ac", "ac bB ab"] {
    program = "needs lib\nimports ab bA ac bB\n"
    check_against_replays(
      "library lib\nexports {others} {exports}\nprogram a\n{program}program b\n{program}",
      0,
    )
  }
}

test "the sizes that are tried include the smallest and today's" {
  forecast = forecasts_for("library lib\nexports a b c\nsizes words=64 buckets=100")[0]
  expect Set.of(forecast.choices.map(choice => choice.sizes.words())).keys() == [1, 2, 4, 64]
  expect Set.of(forecast.choices.map(choice => Int(choice.sizes.buckets))).keys()
    == [1, 2, 3, 5, 7, 11, 100]
  expect forecast.choices.size == 4 * 7
}
