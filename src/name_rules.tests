// Unicode's spaces, apart from those in ASCII and those that end a line, and then the characters
// that have no width.
pub const invisible_codes: List<Text> = [
  "00A0", "1680", "2000", "2001", "2002", "2003", "2004", "2005", "2006", "2007", "2008", "2009",
  "200A", "202F", "205F", "3000", "00AD", "200B", "200C", "200D", "2060", "FEFF",
]

test "no other character counts as invisible" {
  var found = List<Text>()
  for code in 0..=0x10_ffff {
    if Char.of(u32(code)) is some(char) and is_invisible(char) {
      if char != ' ' and not char.is_unsafe_to_print() { found.push(code.hex(4).upper_ascii()) }
    }
  }

  expect found == invisible_codes.sorted()
}
