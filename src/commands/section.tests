// The command `section`.
import server/scenarios { CommandResult, run_command }
import ../main { with_tool }

test "section shows a library's layout" with scenarios {
  with_tool(() => {
    expect run_command("section meadow libpollen.so.2") == CommandResult {
      stdout: """
        libpollen.so.2: 6 exports in 60 bytes, words=1 buckets=3

        Filter: 11 of 64 bits set, shift 6
          word  bits
             0  0400482001488380

        Buckets: 2 of 3 in use
          bucket  symbol  stored hash  name
               0       1  e7307956     image_save
                       2  cd4064ce     image_scale
                       3  73db3ad6     image_rotate
                       4  e7299e88     image_free
                       5  11a67219     checksum
               2       6  e72cdb87     image_load

        """,
    }
  })
}

test "section lists no symbols for a library with no exports" with scenarios {
  input = "library libempty\n"
  with_tool(() => {
    stdout = """
      libempty: 0 exports in 28 bytes, words=1 buckets=1

      Filter: 0 of 64 bits set, shift 6
        word  bits
           0  0000000000000000

      Buckets: 0 of 1 in use

      """
    expect run_command("section - libempty", input: input) == CommandResult { stdout }
  })
}

test "section --raw writes the bytes" with scenarios {
  with_tool(() => {
    header = "\u{1}\0\0\0\u{1}\0\0\0\u{1}\0\0\0\u{6}\0\0\0"
    expect run_command("section - a --raw", input: "library a")
      == CommandResult { stdout: header + "\0".repeat(12) }
  })
}
