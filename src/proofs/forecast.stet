// The tallies for a filter and a bucket count add up to what the loader's searches cost.
part of forecast

spec fn is_exact(exports: [Name], searches: [Name], choice: Choice) -> Bool {
  choice.bytes == section_bytes(exports, choice.sizes)
    and choice.comparisons == searches.sum(name => search_cost(exports, choice.sizes, name))
}

// Each export, with the number of searches for it.
spec fn are_counted(exports: [Name], searches: [Name], hits: [Repeated]) -> Bool {
  hits.size == exports.size and every at, name in exports {
    hits[at].hash == name.hash and hits[at].times == searches.count_of(name)
  }
}

spec fn is_filter_of(exports: [Name], words_log2: WordsLog2, filter: Filter) -> Bool {
  every hash: u32 {
    filter.may_contain(hash) == loader.passes(exports, words_log2, hash)
  }
}

spec fn name_meeting(buckets: BucketCount) -> Meeting {
  :alike(if buckets == 1 { 1 } else { 0 })
}

// Hashes that differ only in the lowest bit are in different buckets, unless there's just one.
proof fn meeting_in_two(met: u32, wanted: u32, buckets: BucketCount) {
  claim meeting_cost(met, wanted, buckets)
    == Int(Meeting.same_bucket(buckets).happens(met, wanted))
      + Int(name_meeting(buckets).happens(met, wanted))
}

proof fn walk_in_two(exports: [Name], hits: [Repeated], buckets: BucketCount, hash: u32, end: Int) {
  require hits.size == exports.size,
    0 <= end <= hits.size,
    every at, name in exports { hits[at].hash == name.hash }
  claim exports[..end].sum(met => meeting_cost(met.hash, hash, buckets))
    == meetings(hits[..end], :same_bucket(buckets), hash)
      + meetings(hits[..end], name_meeting(buckets), hash)

  if end > 0 {
    walk_in_two(exports, hits, buckets, hash, end - 1)
    meeting_in_two(exports[end - 1].hash, hash, buckets)
  }
}

// A sum over the searches that find an export can be taken export by export.
proof fn sum_by_export(exports: [Name], searches: [Name], cost: fn(Name) -> Int) {
  require has_no_repeats(exports)
  claim searches.filter(name => exports.has(name)).sum(cost)
    == exports.sum(name => searches.count_of(name) * cost(name))

  if searches.last() is some(last) {
    earlier = searches[..searches.size - 1]
    sum_by_export(exports, earlier, cost)
    prove searches == earlier + [last]
    prove every name in exports {
      searches.count_of(name) * cost(name)
        == earlier.count_of(name) * cost(name) + if name == last { cost(name) } else { 0 }
    }

    if exports.find_where(name => name == last) is some(at) {
      sum_differs_at(
        exports,
        at,
        name => searches.count_of(name) * cost(name),
        name => earlier.count_of(name) * cost(name),
      )
    } else {
      sum_same(
        exports,
        name => searches.count_of(name) * cost(name),
        name => earlier.count_of(name) * cost(name),
      )
    }
  }
}

proof fn hits_add_up(
  exports: [Name],
  searches: [Name],
  hits: [Repeated],
  sizes: Sizes,
  count: Int,
) {
  require has_no_repeats(exports), are_counted(exports, searches, hits), 0 <= count <= hits.size
  claim exports[..count].sum(name => searches.count_of(name) * search_cost(exports, sizes, name))
    == hits[..count].sum(hit => hit.times)
      + hit_meetings(hits, :same_bucket(sizes.buckets), count)
      + hit_meetings(hits, name_meeting(sizes.buckets), count)

  if count > 0 {
    at = count - 1
    name = exports[at]
    hits_add_up(exports, searches, hits, sizes, at)
    walk_in_two(exports, hits, sizes.buckets, name.hash, count)
    prove loader.passes(exports, sizes.words_log2, name.hash)
    prove exports.find_where(each => each == name) == at
    by_hash = meetings_up_to(hits, :same_bucket(sizes.buckets), at)
    by_name = meetings_up_to(hits, name_meeting(sizes.buckets), at)
    prove search_cost(exports, sizes, name) == 1 + by_hash + by_name
    prove searches.count_of(name) * search_cost(exports, sizes, name)
      == hits[at].times + times_at(hits, at) * by_hash + times_at(hits, at) * by_name
  }
}

proof fn misses_add_up(
  exports: [Name],
  missed: [Name],
  hits: [Repeated],
  sizes: Sizes,
  filter: Filter,
) {
  require hits.size == exports.size, every at, name in exports { hits[at].hash == name.hash }
  require is_filter_of(exports, sizes.words_log2, filter),
    every name in missed { not exports.has(name) }

  spec hashes = missed.map(name => name.hash)
  claim missed.sum(name => search_cost(exports, sizes, name))
    == missed.size
      + passed_meetings(hits, :same_bucket(sizes.buckets), hashes, filter)
      + passed_meetings(hits, name_meeting(sizes.buckets), hashes, filter)

  if missed.last() is some(last) {
    misses_add_up(exports, missed[..missed.size - 1], hits, sizes, filter)
    walk_in_two(exports, hits, sizes.buckets, last.hash, hits.size)
  }
}

spec fn all_meetings(hits: [Repeated], meeting: Meeting, misses: [u32], filter: Filter) -> Int {
  hit_meetings(hits, meeting, hits.size) + passed_meetings(hits, meeting, misses, filter)
}

proof fn searches_add_up(
  exports: [Name],
  searches: [Name],
  hits: [Repeated],
  misses: [u32],
  sizes: Sizes,
  filter: Filter,
) {
  require has_no_repeats(exports), are_counted(exports, searches, hits)
  require is_permutation(misses, not_exported(exports, searches)),
    is_filter_of(exports, sizes.words_log2, filter)
  claim searches.sum(name => search_cost(exports, sizes, name))
    == hits.sum(hit => hit.times)
      + misses.size
      + all_meetings(hits, :same_bucket(sizes.buckets), misses, filter)
      + all_meetings(hits, name_meeting(sizes.buckets), misses, filter)

  filter_sum(searches, name => exports.has(name), name => search_cost(exports, sizes, name))
  sum_by_export(exports, searches, name => search_cost(exports, sizes, name))
  hits_add_up(exports, searches, hits, sizes, hits.size)
  misses_add_up(exports, searches.filter(name => not exports.has(name)), hits, sizes, filter)
  prove every meeting: Meeting {
    passed_meetings(hits, meeting, misses, filter)
      == passed_meetings(hits, meeting, not_exported(exports, searches), filter)
  }
}
