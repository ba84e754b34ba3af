test gnu_hash {
  ""        => 0x0000_1505
  "printf"  => 0x156b_2bb8
  "exit"    => 0x7c96_7e3f
  "syscall" => 0xbac2_12a0
  "é"       => 0x0059_8411
}

test "names are equal exactly when they're spelled the same" (spellings: List<Text>) {
  // "ab" and "bA" have the same hash.
  all: List<Text> = spellings + ["ab", "bA", "ab"]
  var names = Names.new(), interned = List<Name>()
  for spelling in all {
    interned.push(names.intern(spelling) else panic("there are few names"))
  }

  expect names.count() == Set.of(all).size
  for i, name in interned {
    expect names.spelling(name) == all[i] and name.hash == gnu_hash(all[i])
    for j, other in interned { expect (name == other) == (all[i] == all[j]) }
  }
}
