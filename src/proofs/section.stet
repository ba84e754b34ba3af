// Sorting a library's exports into buckets doesn't change what a search for any name costs.
part of section

// A name's position, or the list's size if it isn't there.
spec fn position(names: [Name], name: Name) -> Int {
  names.find_where(each => each == name) else names.size
}

// What a search for `name` spends on `other`, which it only meets if it hasn't stopped yet.
spec fn cost_if_met(names: [Name], buckets: BucketCount, name: Name, other: Name) -> Int {
  if position(names, other) <= position(names, name) {
    meeting_cost(other.hash, name.hash, buckets)
  } else {
    0
  }
}

proof fn walk_by_positions(names: [Name], buckets: BucketCount, name: Name) {
  require has_no_repeats(names)
  claim walk_cost(names, buckets, name)
    == names.sum(other => cost_if_met(names, buckets, name, other))

  end = min(position(names, name) + 1, names.size)
  prove every at, other in names { position(names, other) == at }
  sum_same(
    names[..end],
    other => cost_if_met(names, buckets, name, other),
    other => meeting_cost(other.hash, name.hash, buckets),
  )
}

proof fn sorting_keeps_walk(symbols: [Name], exports: [Name], buckets: BucketCount, name: Name) {
  require has_no_repeats(exports)
  require keeps_ties(
    symbols,
    exports,
    (a, b) => bucket_of(a.hash, buckets) < bucket_of(b.hash, buckets),
  )
  claim walk_cost(symbols, buckets, name) == walk_cost(exports, buckets, name)

  // Sorting adds no repeats.
  permutation_distinct(symbols, exports, each => each.id)
  walk_by_positions(symbols, buckets, name)

  // Both walks are sums over the same names, so it's enough that each name costs the same in both.
  walk_by_positions(exports, buckets, name)

  // Only names in one bucket cost anything, and the sort is stable, so it keeps those in order.
  prove every other in symbols {
    cost_if_met(symbols, buckets, name, other) == cost_if_met(exports, buckets, name, other)
  } by {
    i = position(symbols, other)
    j = position(symbols, name)
    if i != j and j < symbols.size {
      tied_items_kept_order(
        symbols,
        exports,
        min(i, j),
        max(i, j),
        (a, b) => bucket_of(a.hash, buckets) < bucket_of(b.hash, buckets),
      )
    }
  }

  sum_same(
    symbols,
    other => cost_if_met(symbols, buckets, name, other),
    other => cost_if_met(exports, buckets, name, other),
  )

  // The order of a sum's terms doesn't matter.
  permutation_sum(symbols, exports, other => cost_if_met(exports, buckets, name, other))
}
