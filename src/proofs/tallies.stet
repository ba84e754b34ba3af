// What the forecast's groups and tallies add up to.
part of forecast

// When a search compares itself with an export: its hash if they share a bucket, and its name if
// they're alike apart from this many low bits.
type Meeting = same_bucket(BucketCount) | alike(Int)

spec fn Meeting.happens(self, met: u32, wanted: u32) -> Bool {
  match self {
    :same_bucket(buckets) => bucket_of(met, buckets) == bucket_of(wanted, buckets)
    :alike(bits) => 0 <= bits < 32 and met >> bits == wanted >> bits
  }
}

spec fn meetings(hits: [Repeated], meeting: Meeting, wanted: u32) -> Int {
  hits.count(hit => meeting.happens(hit.hash, wanted))
}

// A hit meets the exports up to its own.
spec fn meetings_up_to(hits: [Repeated], meeting: Meeting, at: Int) -> Int {
  if 0 <= at < hits.size { meetings(hits[..at + 1], meeting, hits[at].hash) } else { 0 }
}

spec fn times_at(hits: [Repeated], at: Int) -> Int {
  if 0 <= at < hits.size { hits[at].times } else { 0 }
}

spec fn hit_meetings(hits: [Repeated], meeting: Meeting, count: Int) -> Int {
  range_list(0, count).sum(at => times_at(hits, at) * meetings_up_to(hits, meeting, at))
}

// A miss meets all of them.
spec fn miss_meetings(hits: [Repeated], meeting: Meeting, misses: [Repeated]) -> Int {
  misses.sum(miss => miss.times * meetings(hits, meeting, miss.hash))
}

spec fn is_tally(hits: [Repeated], meeting: Meeting, groups: [Group], tally: Tally) -> Bool {
  tally.hits == hit_meetings(hits, meeting, hits.size)
    and tally.groups.size == groups.size
    and every at, group in groups {
      tally.groups[at] == miss_meetings(hits, meeting, group.misses)
    }
}

spec fn if_passing(passes: u32, filter: Int, amount: Int) -> Int {
  if has_bit32(passes, filter) { amount } else { 0 }
}

spec fn grouped_meetings(hits: [Repeated], meeting: Meeting, groups: [Group], filter: Int) -> Int {
  groups.sum(group => if_passing(group.passes, filter, miss_meetings(hits, meeting, group.misses)))
}

spec fn passed_meetings(hits: [Repeated], meeting: Meeting, hashes: [u32], filter: Filter) -> Int {
  hashes.sum(hash => if filter.may_contain(hash) { meetings(hits, meeting, hash) } else { 0 })
}

spec fn mapped_meetings(
  hits: [Repeated],
  meeting: Meeting,
  by_passes: Map<u32, List<Repeated>>,
  filter: Int,
) -> Int {
  by_passes.entry_list()
    .sum(entry => if_passing(entry.key, filter, miss_meetings(hits, meeting, entry.value)))
}

proof fn runs_are_even(hashes: [u32]) {
  claim every run in hashes.chunks_by(hash => hash) {
    every hash in run { hash == run[0] }
  }
}

proof fn even_run(hits: [Repeated], meeting: Meeting, run: [u32], filter: Filter) {
  require run.size > 0, every hash in run { hash == run[0] }
  claim passed_meetings(hits, meeting, run, filter)
    == if filter.may_contain(run[0]) { run.size * meetings(hits, meeting, run[0]) } else { 0 }
}

proof fn one_more_miss(hits: [Repeated], meeting: Meeting, misses: [Repeated], miss: Repeated) {
  claim miss_meetings(hits, meeting, misses + [miss])
    == miss_meetings(hits, meeting, misses) + miss.times * meetings(hits, meeting, miss.hash)
}
