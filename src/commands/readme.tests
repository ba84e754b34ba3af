// The examples in README.md.
import server/scenarios { run_command }
import ../main { with_tool }

const readme: [u8] = embed "../../README.md"

// What's left of a report after the command that an example pipes it to.
fn piped(output: Str, filter: Str) -> List<Str> {
  lines = output.lines()
  if filter.strip_prefix("tail -n ") is some(count) {
    return lines.last_items(count.to_int() else panic("{count} isn't a number"))
  }

  quoted = filter.strip_prefix("grep ") else panic("this test can't run {filter}")
  lines.filter(line => line.contains(quoted.trim_chars("'")))
}

test "each example in README.md prints what it shows" with scenarios {
  page = readme.utf8() else panic("it's UTF-8")
  examples = page.split_text("```console\n$ tmp/symaudit ").list()[1..]
  expect examples.size > 0 and examples.size == page.count("```console")
  with_tool(() => {
    for example in examples {
      lines = example.cut_text("```").0.lines()
      (arguments, filter) = lines[0].cut_text(" | ")
      output = run_command(arguments.replace("examples/", "").replace(".txt", "")).stdout
      expect lines[1..]
        == if filter is some(command) { piped(output, command) } else { output.lines() }
    }
  })
}
