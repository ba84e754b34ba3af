// Symbol names, which are hashed once as they're read, and then compared as numbers.

// Two names from one Names are equal exactly when they're spelled the same. The ids count from 0.
pub data Name { id: u32, hash: u32 }

// Every name that has been seen. It borrows the text that they were read from.
pub type Names { by_spelling: Map<Str, Name>, spellings: List<Str> }

pub fn Names.new() -> Names { Names { by_spelling: Map(), spellings: [] } }

pub fn Names.count(self) -> Size { @spellings.size }

pub fn Names.spelling(self, name: Name) -> Str { @spellings[name.id] }

// Returns the name with this spelling, after adding it if it's new, or none if the ids have run
// out.
pub fn Names.intern(edit self, spelling: Str) -> Name? {
  from spelling

  id = try u32.of(@spellings.size)
  name = @by_spelling.get_or_insert_by(spelling, () => Name { id, hash: gnu_hash(spelling) })
  if name.id == id { @spellings.push(spelling) }
  name
}

// The hash function of ELF's .gnu.hash sections.
pub fn gnu_hash(spelling: [u8]) -> u32 {
  var hash = u32(5381)
  for byte in spelling { hash = hash *% 33 +% u32(byte) }
  hash
}
