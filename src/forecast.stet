// Works out exactly what each library would cost at each of many sizes, without a replay for each.
//
// Sizes never change a binding, so the same names reach a library whatever its sizes are. A name
// that it exports passes any filter, and costs its depth in its bucket. Any other name costs the
// whole of its bucket, if it passes the filter. So each filter and each bucket count is tried just
// once, and the results are combined for every pair of the two.
part proofs/forecast, proofs/tallies, proofs/traffic

import parallel
import sorted/numbers { sort_u32s }
import ./entries { Library, is_library_list }
import ./filter { Filter }
import ./loader {
  binding, is_among, library_cost, looked_up, meeting_cost, reaching, search_cost, searched,
  searches_of, section_bytes,
}
import ./manifest { Manifest }
import ./names { Name, has_no_repeats }
import ./replay { Startup, are_bound }
import ./section { bucket_of }
import ./sizes { BucketCount, Sizes, WordsLog2, max_buckets, max_words_log2 }

// The comparisons are all those that the programs make in one library.
pub data Choice { sizes: Sizes, bytes: Size, comparisons: Size }

pub data Forecast { today: Choice, choices: List<Choice> }

pub spec fn Forecast.offers(self, choice: Choice) -> Bool {
  choice == @today or @choices.has(choice)
}

// Each choice has its section's real length and leaves room for the library's exports, and the
// choices include today's sizes and the least.
spec fn is_measured(library: Library, forecast: Forecast) -> Bool {
  forecast.today.sizes == library.sizes
    and forecast.choices.has(forecast.today)
    and (any choice in forecast.choices { choice.sizes == library.least_sizes() })
    and every choice in forecast.choices {
      choice.bytes == section_bytes(library.exports, choice.sizes)
        and choice.sizes.leaves_room(library.exports.size, library.sizes)
    }
}

pub fn forecast_all(distribution: Manifest, startups: [Startup]) -> List<Forecast> {
  proved require are_bound(distribution.libraries, distribution.programs, startups)
  claim result.size == distribution.libraries.size
  claim every at, library in distribution.libraries { is_measured(library, result[at]) }

  // Each choice has the count that a loader would have in that library, at those sizes.
  claim every at, forecast in result {
    every choice in forecast.choices {
      choice.comparisons
        == library_cost(distribution.libraries, distribution.programs, at, choice.sizes)
    }
  }

  visits = visits_by_library(distribution)
  parallel.filled_by(distribution.libraries.size, at => {
    forecast(distribution.libraries[at], traffic(distribution, startups, visits, at))
  })
}

// A program has the library at this place in its order.
data Visit { program: Size, place: Size }

fn visits_by_library(distribution: Manifest) -> List<List<Visit>> {
  claim are_visits(distribution, result, distribution.programs.size)

  var visits = List.filled(distribution.libraries.size, List<Visit>())
  for program, each in distribution.programs {
    // The visits stand for the searches of the programs so far.
    invariant are_visits(distribution, visits, program)

    spec earlier = visits
    for place, library in each.order {
      invariant every at in 0..visits.size {
        if each.order[..place].find_where(seen => seen == at) is some(seen) {
          visits[at] == earlier[at] + [Visit { program, place: seen }]
        } else {
          visits[at] == earlier[at]
        }
      }

      visits[library].push(Visit { program, place })
    }

    prove every at in 0..visits.size {
      is_among(each.order, at) or reaching(distribution.libraries, each, at).is_empty()
    }
  }

  visits
}

// The searches of one library. `hits` counts them by the name's id, and `misses` is a sorted list
// of hashes. `names` has every search, for the proofs.
data Traffic { hits: Map<u32, Int>, misses: List<u32>, names: ProofOnly<List<Name>> }

fn traffic(
  distribution: Manifest,
  startups: [Startup],
  visits: [List<Visit>],
  library: Size,
) -> Traffic {
  require library < distribution.libraries.size
  proved require are_bound(distribution.libraries, distribution.programs, startups)
  proved require are_visits(distribution, visits, distribution.programs.size)
  spec libraries = distribution.libraries
  spec exports = libraries[library].exports
  claim result.names == searches_of(libraries, distribution.programs, library)
  claim is_traffic(exports, result)

  var hits = Map<u32, Int>(), misses = List<u32>()
  for number, visit in visits[library] {
    spec earlier = searches_by(distribution, visits[library][..number], library)

    invariant are_hits(exports, earlier, hits) and misses == not_exported(exports, earlier)

    spec program = distribution.programs[visit.program]
    for at, lookup in startups[visit.program].lookups {
      spec so_far = earlier + looked_up(libraries, program)[..at]
        .filter(each => is_among(searched(libraries, program.order, each), library))

      invariant are_hits(exports, so_far, hits) and misses == not_exported(exports, so_far)

      name = lookup.name
      proof place_decides(libraries, program.order, visit.place, name)
      match lookup.place {
        some(place) if place < visit.place => {}
        some(place) if place == visit.place => hits.get_or_insert(name.id, 0) += 1
        else => misses.push(name.hash)
      }
    }
  }

  sort_u32s(edit misses)
  Traffic {
    hits,
    misses,
    names: proof_only(searches_of(libraries, distribution.programs, library)),
  }
}

fn forecast(library: Library, searches: Traffic) -> Forecast {
  proved require has_no_repeats(library.exports) and is_traffic(library.exports, searches)
  claim is_measured(library, result)
  claim every choice in result.choices { is_exact(library.exports, searches.names, choice) }

  exports = library.exports
  filter_sizes = filter_sizes_to_try(library)
  hits = exports.map(name => Repeated { hash: name.hash, times: searches.hits.get(name.id) else 0 })
  filters = filter_sizes.map(words_log2 => Filter.new(exports, words_log2))
  groups = group_misses(searches.misses, filters)
  filter_tests = hits.sum(hit => hit.times) + searches.misses.size

  // A name is compared where 31 bits of the hashes agree. Hashes that differ in the other bit only
  // meet if there's a single bucket, so that's the one case with a different count.
  names_in_one = name_comparisons(hits, groups, 1)
  names_in_many = name_comparisons(hits, groups, 0)

  var choices = List<Choice>()
  for tried, buckets in bucket_counts_to_try(library) {
    invariant tried == 0 or choices.first()?.sizes == library.least_sizes()
    invariant tried > 0 or choices.is_empty()
    invariant every choice in choices { is_exact(exports, searches.names, choice) }
    invariant every choice in choices { choice.sizes.leaves_room(exports.size, library.sizes) }

    hashes = hash_comparisons(hits, groups, buckets)
    names = if buckets == 1 { names_in_one } else { names_in_many }
    for at, words_log2 in filter_sizes {
      invariant if tried == 0 and at == 0 {
        choices.is_empty()
      } else {
        choices.first()?.sizes == library.least_sizes()
      }

      invariant every choice in choices { is_exact(exports, searches.names, choice) }
      invariant every choice in choices { choice.sizes.leaves_room(exports.size, library.sizes) }

      sizes = Sizes { words_log2, buckets }
      comparisons = filter_tests + hashes.behind(at, groups) + names.behind(at, groups)
      proof searches_add_up(exports, searches.names, hits, searches.misses, sizes, filters[at])
      prove comparisons == searches.names.sum(name => search_cost(exports, sizes, name))
      choices.push(Choice { sizes, bytes: sizes.bytes(exports.size), comparisons })
    }
  }

  today = choices.first_where(choice => choice.sizes == library.sizes)
    else panic("today's sizes are tried")
  Forecast { today, choices }
}

// A hash that's searched for this many times.
data Repeated { hash: u32, times: Int }

// Misses that pass the same filters. Bit n of `passes` is set if they pass the nth one.
data Group { passes: u32, misses: List<Repeated> }

fn group_misses(sorted_hashes: [u32], filters: [Filter]) -> List<Group> {
  // Whatever is counted of the misses that pass a filter, the groups give the same total.
  claim every at, filter in filters {
    every hits: List<Repeated> {
      every meeting: Meeting {
        grouped_meetings(hits, meeting, result, at)
          == passed_meetings(hits, meeting, sorted_hashes, filter)
      }
    }
  }

  var by_passes = Map<u32, List<Repeated>>()
  spec runs = sorted_hashes.chunks_by(hash => hash)
  proof runs_are_even(sorted_hashes)
  for number, run in sorted_hashes.chunks_by(hash => hash) {
    invariant every at, filter in filters {
      every hits: List<Repeated> {
        every meeting: Meeting {
          mapped_meetings(hits, meeting, by_passes, at)
            == passed_meetings(hits, meeting, runs[..number].flat_map(done => done), filter)
        }
      }
    }

    spec earlier = by_passes
    hash = run[0]
    passes = filters_passed(filters, hash)
    if passes != 0 {
      add_miss(edit by_passes, passes, Repeated { hash, times: run.size })
    }

    prove every at, filter in filters {
      every hits: List<Repeated> {
        every meeting: Meeting {
          mapped_meetings(hits, meeting, by_passes, at)
            == mapped_meetings(hits, meeting, earlier, at)
              + passed_meetings(hits, meeting, run, filter)
        }
      }
    } by {
      even_run(hits, meeting, run, filter)
      prove mapped_meetings(hits, meeting, by_passes, at)
        == mapped_meetings(hits, meeting, earlier, at)
          + if_passing(passes, at, run.size * meetings(hits, meeting, hash))
    }
  }

  prove runs.flat_map(run => run) == sorted_hashes
  spec entries = by_passes.entry_list()
  var groups = List<Group>()
  for passes, misses in take by_passes { groups.push(Group { passes, misses }) }
  prove groups.size == entries.size and every at, group in groups {
    group.passes == entries[at].key and group.misses == entries[at].value
  }

  groups
}

fn add_miss(edit by_passes: Map<u32, List<Repeated>>, passes: u32, miss: Repeated) {
  claim every at in 0..32 {
    every hits: List<Repeated> {
      every meeting: Meeting {
        mapped_meetings(hits, meeting, by_passes, at)
          == mapped_meetings(hits, meeting, old by_passes, at)
            + if_passing(passes, at, miss.times * meetings(hits, meeting, miss.hash))
      }
    }
  } by {
    one_more_miss(hits, meeting, (old by_passes).get(passes) else [], miss)
  }

  by_passes.get_or_insert(passes, []).push(miss)
}

fn filters_passed(filters: [Filter], hash: u32) -> u32 {
  claim filters.size <= 32
  claim every at, filter in filters { has_bit32(result, at) == filter.may_contain(hash) }

  var passes = u32(0)
  for at, filter in filters { passes |= u32(Int(filter.may_contain(hash))) << at }
  passes
}

// Comparisons for the hits, and for each group of misses if it gets past the filter.
data Tally { hits: Int, groups: List<Int> }

fn Tally.behind(self, filter: Size, groups: [Group]) -> Int {
  claim every hits: List<Repeated> {
    every meeting: Meeting {
      if is_tally(hits, meeting, groups, self) {
        result == @hits + grouped_meetings(hits, meeting, groups, filter)
      }
    }
  }

  claim result
    == @hits + range_list(0, groups.size)
      .sum(at => if_passing(groups[at].passes, filter, @groups.get(at) else 0))

  var total = @hits
  for at, group in groups {
    invariant total
      == @hits + range_list(0, at)
        .sum(done => if_passing(groups[done].passes, filter, @groups.get(done) else 0))

    if (group.passes >> filter) & 1 == 1 { total += @groups[at] }
  }

  total
}

// `hits` has every export, in the order that a bucket keeps them.
fn hash_comparisons(hits: [Repeated], groups: [Group], buckets: BucketCount) -> Tally {
  claim is_tally(hits, :same_bucket(buckets), groups, result)

  var depths = List.filled(buckets, u32(0)), for_hits = 0
  for at, hit in hits {
    invariant depths.size == buckets and every hash: u32 {
      depths[bucket_of(hash, buckets)] == meetings(hits[..at], :same_bucket(buckets), hash)
    }

    invariant for_hits == hit_meetings(hits, :same_bucket(buckets), at)

    edit depth = depths[bucket_of(hit.hash, buckets)]
    depth += 1
    for_hits += hit.times * depth
  }

  Tally {
    hits: for_hits,
    groups: groups.map(
      group => group.misses.sum(miss => miss.times * depths[bucket_of(miss.hash, buckets)])
    ),
  }
}

// Counts the exports that each search meets with its own hash, ignoring this many low bits.
fn name_comparisons(hits: [Repeated], groups: [Group], ignored_bits: Int) -> Tally {
  require 0 <= ignored_bits < 32
  claim is_tally(hits, :alike(ignored_bits), groups, result)

  var alike = Map<u32, Int>(), for_hits = 0
  for at, hit in hits {
    invariant every hash: u32 {
      (alike.get(hash >> ignored_bits) else 0) == meetings(hits[..at], :alike(ignored_bits), hash)
    }

    invariant for_hits == hit_meetings(hits, :alike(ignored_bits), at)

    edit count = alike.get_or_insert(hit.hash >> ignored_bits, 0)
    count += 1
    for_hits += hit.times * count
  }

  Tally {
    hits: for_hits,
    groups: groups.map(
      group => group.misses.sum(miss => miss.times * (alike.get(miss.hash >> ignored_bits) else 0))
    ),
  }
}

// Every filter from the least up to two words for each export, which rejects about 999 other names
// in 1,000.
fn filter_sizes_to_try(library: Library) -> List<WordsLog2> {
  claim result.first() == library.least_sizes().words_log2
  claim every words_log2 in result { words_log2 >= library.least_sizes().words_log2 }

  least = library.least_sizes().words_log2
  largest = min(u64(library.exports.size).bit_width(), max_words_log2)
  var filter_sizes: List<WordsLog2> = [least]
  for words_log2 in least + 1..=largest { filter_sizes.push(words_log2) }
  filter_sizes.push_unique(library.sizes.words_log2)
  filter_sizes
}

// From the least up to four buckets for each export, where few exports still share one.
fn bucket_counts_to_try(library: Library) -> List<BucketCount> {
  claim result.first() == library.least_sizes().buckets
  claim every count in result { count >= library.least_sizes().buckets }

  least = library.least_sizes().buckets
  var counts = [least] + bucket_ladder.filter(count => least < count <= 4 * library.exports.size)
  counts.push_unique(library.sizes.buckets)
  counts
}

// Primes that are each about 1.4 times the last.
const bucket_ladder: List<BucketCount> = make_bucket_ladder()

fn make_bucket_ladder() -> List<BucketCount> {
  var ladder = List<BucketCount>(), count = 2
  while count <= max_buckets {
    if is_prime(count) {
      ladder.push(count)
      count = max(count * 7 / 5, count + 1)
    } else {
      count += 1
    }
  }

  ladder
}

fn is_prime(number: Int) -> Bool {
  for divisor in 2..=number.isqrt() {
    if number % divisor == 0 { return false }
  }

  true
}
