// What the walk along a bucket comes to for any name, worked out in one pass over the symbols. A
// section with long buckets is searched by this, so that an audit isn't as slow as the programs
// are.
import ./loader { meeting_cost, walk_cost }
import ./names { Name }
import ./section { bucket_of }
import ./sizes { BucketCount }

// How many stored hashes and names a walk compares, and whether it ends at the name.
pub data Walk { hashes: Size, names: Size, is_found: Bool }

pub type Walks {
  buckets: BucketCount,
  to_symbol: Map<Name, Walk> = Map(),
  in_bucket: Map<Size, Size> = Map(),
  alike: Map<Likeness, Size> = Map(),
}

// A walk compares names with the symbols that have its bucket, and all but its hash's lowest bit.
data Likeness { bucket: Size, upper_bits: u32 }

fn likeness(hash: u32, buckets: BucketCount) -> Likeness {
  Likeness { bucket: bucket_of(hash, buckets), upper_bits: hash >> 1 }
}

pub spec fn Walks.are_of(self, symbols: [Name], buckets: Int) -> Bool {
  @buckets == buckets and every name: Name {
    walk = @to(name)
    walk.is_found == symbols.has(name)
      and walk.hashes + walk.names == walk_cost(symbols, @buckets, name)
  }
}

pub fn Walks.new(symbols: [Name], buckets: BucketCount) -> Walks {
  claim result.are_of(symbols, buckets)

  var walks = Walks { buckets }
  for at, symbol in symbols {
    invariant walks.buckets == buckets
    invariant every hash: u32 {
      walks.to_end(hash).hashes + walks.to_end(hash).names
        == symbols[..at].sum(met => meeting_cost(met.hash, hash, buckets))
    }

    invariant every name: Name { walks.to_symbol.has(name) == symbols[..at].has(name) }
    invariant every name, walk in walks.to_symbol {
      walk.is_found and walk.hashes + walk.names == walk_cost(symbols, buckets, name)
    }

    walks.in_bucket.get_or_insert(bucket_of(symbol.hash, buckets), 0) += 1
    walks.alike.get_or_insert(likeness(symbol.hash, buckets), 0) += 1

    // A walk to this symbol meets just those that have been counted so far.
    walk = Walk { ..walks.to_end(symbol.hash), is_found: true }
    if not walks.to_symbol.has(symbol) { walks.to_symbol[symbol] = walk }
  }

  walks
}

pub fn Walks.to(self, name: Name) -> Walk { @to_symbol.get(name) else @to_end(name.hash) }

fn Walks.to_end(self, hash: u32) -> Walk {
  Walk {
    hashes: @in_bucket.get(bucket_of(hash, @buckets)) else 0,
    names: @alike.get(likeness(hash, @buckets)) else 0,
    is_found: false,
  }
}
