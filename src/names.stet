// Symbol names, which are hashed once as they're read, and then compared as numbers.

// Two names from one Names are equal exactly when they're spelled the same. The ids count from 0.
pub data Name { id: u32, hash: u32 }

pub spec fn has_no_repeats(listed: [Name]) -> Bool { listed.all_distinct(name => name.id) }

// Every name that has been seen. It borrows the text that they were read from.
pub type Names { by_spelling: Map<Str, Name>, spellings: List<Str> }
  claim every spelling, name in @by_spelling {
    @spellings.get(name.id) == spelling and name.hash == hash_of(spelling)
  }

  claim every id, spelling in @spellings {
    @by_spelling.get(spelling) is some(name) and name.id == id
  }

// Whether this is one of the names that `intern` has returned.
pub spec fn Names.has(self, name: Name) -> Bool {
  name.id < @spellings.size and name.hash == hash_of(@spellings[name.id])
}

// So comparing two names, or just their ids, is as good as comparing their spellings.
pub proof fn compare_as_spelled(names: Names, a: Name, b: Name) {
  require names.has(a), names.has(b)
  claim (a == b) == (names.spelling(a) == names.spelling(b))
  claim (a == b) == (a.id == b.id)
  claim a.hash == gnu_hash(names.spelling(a))
}

pub fn Names.new() -> Names { Names { by_spelling: Map(), spellings: [] } }

pub fn Names.count(self) -> Size { @spellings.size }

pub fn Names.spelling(self, name: Name) -> Str { @spellings[name.id] }

// Returns the name with this spelling, after adding it if it's new, or none if the ids have run
// out.
pub fn Names.intern(edit self, spelling: Str) -> Name? {
  from spelling
  claim if result is some(name) { @has(name) and @spelling(name) == spelling }
  claim (result is none) == ((old self).count() >= 1 << 32)

  // Earlier names keep their spellings.
  claim every name: Name {
    if (old self).has(name) { @has(name) and @spelling(name) == (old self).spelling(name) }
  }

  id = try u32.of(@spellings.size)
  name = @by_spelling.get_or_insert_by(spelling, () => Name { id, hash: gnu_hash(spelling) })
  if name.id == id { @spellings.push(spelling) }
  name
}

// The hash function of ELF's .gnu.hash sections.
pub fn gnu_hash(spelling: [u8]) -> u32 {
  claim result == hash_of(spelling)

  var hash = u32(5381)
  for byte in spelling { hash = hash *% 33 +% u32(byte) }
  hash
}

spec fn hash_of(spelling: [u8]) -> Int {
  last = spelling.last() else return 5381
  (33 * hash_of(spelling[..spelling.size - 1]) + last) % (1 << 32)
}
