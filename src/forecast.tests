import random
import ./fixtures { Replayed, replayed }
import ./replay { Replay }
import ./worlds { Pick, Sample }

// A library that has these today is tried at every size, however many exports it has.
const smallest = Sizes { words_log2: 0, buckets: 1 }

fn forecasts_for(text: Str) -> List<Forecast> {
  Replayed { distribution, startups, .. } = replayed(text)
  forecast_all(distribution, startups)
}

// Changes one library's sizes to each of its choices in turn, and replays everything.
fn check_against_replays(text: Str, library: Size) {
  Replayed { distribution, startups: today, .. } = replayed(text)
  forecasts = forecast_all(distribution, today)
  others = forecasts.sum(each => each.today.comparisons) - forecasts[library].today.comparisons
  var sizes = distribution.sizes()
  expect forecasts[library].today.sizes == sizes[library]
  for choice in forecasts[library].choices {
    sizes[library] = choice.sizes
    Replay { sections, startups } = replay.run(distribution.libraries, sizes, distribution.programs)
    expect others + choice.comparisons == startups.sum(startup => startup.cost.total())
    expect choice.bytes == sections[library].encode().size
  }
}

test "every forecast is what a replay counts" (sample: Sample, library: Pick) {
  world = sample.each_world()
  check_against_replays(world.manifest(), library)
}

test "hashes that are equal, or differ in the lowest bit, are forecast exactly" {
  // The 40 others fill the smallest filter, so that the misses reach the buckets.
  others = List.filled_by(40, i => "other_{i * 7919}").join(" ")
  library = "library lib\nsizes {smallest}\nexports {others}"
  for exports in ["ab", "ab bA", "ab ac", "ac bB ab"] {
    program = "needs lib\nimports ab bA ac bB\n"
    check_against_replays("{library} {exports}\nprogram a\n{program}program b\n{program}", 0)
  }
}

type Exports = Int where 1 <= it <= 200
type LargeWordsLog2 = Int where 0 <= it <= 12
type ManyBuckets = Int where 1 <= it <= 1000

// Two libraries and two programs, which each draw `count` names from a pool of three times as many.
// A name that ends in "ab" has the same hash as the one that ends in "bA".
fn crowded_manifest(seed: u64, count: Size, sizes: Sizes) -> Text {
  var rng = random.new(seed), text = ""
  for header in [
    "library a\nsizes {sizes}\nexports",
    "library b\nexports",
    "program p\nneeds a b\nimports",
    "program q\nneeds b a\nimports",
  ] {
    text.add(header)
    for _ in 0..count {
      text.add(" f{rng.below(count) * 7919}_{["ab", "bA", "ac"][rng.below(3)]}")
    }

    text.add("\n")
  }

  text
}

test "forecasts match replays with hundreds of names" (
  seed: u64,
  count: Exports,
  words_log2: LargeWordsLog2,
  buckets: ManyBuckets,
) {
  set_time_limit(120s)
  check_against_replays(crowded_manifest(seed, count, Sizes { words_log2, buckets }), 0)
  check_against_replays(crowded_manifest(seed, count, smallest), 0)
}

test "forecasts match replays with thousands of names, and the largest filter" {
  set_time_limit(120s)
  check_against_replays(
    crowded_manifest(1, 2000, Sizes { words_log2: max_words_log2, buckets: 4096 }),
    0,
  )
  check_against_replays(crowded_manifest(1, 2000, smallest), 0)
}

test "the sizes that are tried include the least and today's" {
  forecast = forecasts_for("library lib\nexports a b c\nsizes words=64 buckets=100")[0]
  expect Set.of(forecast.choices.map(choice => choice.sizes.words())).keys() == [1, 2, 4, 64]
  expect Set.of(forecast.choices.map(choice => Int(choice.sizes.buckets))).keys()
    == [1, 2, 3, 5, 7, 11, 100]
  expect forecast.choices.size == 4 * 7
}

fn sizes_tried(exports: Size, today: Sizes) -> List<Sizes> {
  names = List.filled_by(exports, i => "f{i}").join(" ")
  forecast = forecasts_for("library lib\nsizes {today}\nexports {names}")[0]
  forecast.choices.map(choice => choice.sizes)
}

test "the least and each larger size are tried, in every pairing" (
  exports: Exports,
  words_log2: LargeWordsLog2,
  buckets: ManyBuckets,
) {
  today = Sizes { words_log2, buckets }
  least = Sizes.least(exports, today)
  candidates = sizes_tried(exports, smallest) + [least, today]
  filter_sizes =
    Set.of(candidates.map(sizes => sizes.words_log2).filter(each => each >= least.words_log2))
  counts = Set.of(candidates.map(sizes => sizes.buckets).filter(each => each >= least.buckets))

  tried = sizes_tried(exports, today)
  expect tried.size == filter_sizes.size * counts.size
  for filter_size in filter_sizes {
    for count in counts {
      expect tried.has(Sizes { words_log2: filter_size, buckets: count })
    }
  }
}

test "a least number of buckets that isn't prime is tried, and the primes above it" {
  tried = sizes_tried(33, Sizes { words_log2: 3, buckets: 67 })
  expect Set.of(tried.map(sizes => sizes.words())).keys() == [2, 4, 8, 16, 32, 64]
  expect Set.of(tried.map(sizes => Int(sizes.buckets))).keys()
    == [9, 11, 17, 23, 37, 53, 79, 113, 67]
}

test "a large library is tried with up to two words and four buckets for each export" {
  exports = List.filled_by(1024, i => "f{i}").join(" ")
  choices = forecasts_for("library lib\nexports {exports}")[0].choices
  expect choices.map(choice => choice.sizes.words()).max() == 2048

  // Each count is about 1.4 times the last, so the largest is within that of the limit.
  expect choices.map(choice => choice.sizes.buckets).max() is some(most) and 2800 < most <= 4096
}
