import ./parser
import ./worlds { Sample }

// The order of a program with these needs. Each of `libraries` is a name and then its needs.
fn order_of(needs: Str, libraries: Str) -> Text {
  var text = "program app\nneeds {needs}\n"
  for library in libraries.split(',') {
    (name, needed) = library.trim().cut(' ')
    text.add("library {name}\nneeds {needed else ""}\n")
  }

  distribution = parser.parse(text)
  distribution.programs[0].order.map(at => distribution.libraries[at].name).join(" ")
}

test order_of {
  "a b", "a c, b d, c e, d, e" => "a b c d e"
  "b a", "a c, b d, c e, d, e" => "b a d c e"
  "a c", "a b c, b, c"         => "a c b"
  "a", "a b c, b d, c d, d"    => "a b c d"
  "a", "a a"                   => "a"
  "b", "a b, b a"              => "b a"
  "a", "a, idle a b, b"        => "a"
  "", "a a"                    => ""
}

test "a long chain of needs is followed to its end" {
  chain = List.filled_by(20_000, at => "lib{at} lib{(at + 1) % 20_000}").join(",")
  expect order_of("lib0", chain) == List.filled_by(20_000, at => "lib{at}").join(" ")
}

test "orders match the model" (sample: Sample) {
  world = sample.each_world()
  text = world.manifest()
  for at, program in parser.parse(text).programs {
    expect program.order == world.order(world.programs[at]).map(pick => Size(pick))
  }
}
