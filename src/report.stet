// The text that the commands print.
import unicode { Align }
import ./filter { shift_for }
import ./manifest { Library }
import ./names { Names }
import ./section { Section, bucket_of, ends_bucket }

pub fn layout(library: Library, section: Section, names: Names) -> Text {
  exports = library.exports.size
  var text = "{library.name}: {exports.with_noun("export")} in "
  text.add("{library.sizes.bytes(exports).with_noun("byte")}, {library.sizes}\n\n")

  filter = section.filter
  bits_set = filter.words.sum(word => Int(word.count_ones()))
  text.add(
    "Filter: {bits_set.with_commas()} of {(64 * filter.words.size).with_commas()} bits set, "
  )
  text.add("shift {shift_for(filter.order)}\n")
  var words = Table.new(["word", "bits"], [:right, :left])
  for at, word in filter.words { words.add(["{at}", word.hex(16)]) }
  text.add(words.text())

  used = section.buckets.count(first => first != 0)
  text.add("\nBuckets: {used.with_commas()} of {section.buckets.size.with_commas()} in use\n")
  var symbols = Table.new(["bucket", "symbol", "stored hash", "name"], [:right, :right])
  for at, name in section.symbols {
    starts_bucket = at == 0 or ends_bucket(section.hashes[at - 1])
    bucket = if starts_bucket { "{bucket_of(name.hash, section.buckets.size)}" } else { "" }
    symbols.add([bucket, "{at + 1}", section.hashes[at].hex(8), names.spelling(name)])
  }

  text + symbols.text()
}

type Table { rows: List<List<Text>>, alignments: List<Align> }

fn Table.new(take headings: List<Text>, take alignments: List<Align>) -> Table {
  Table { rows: [headings], alignments }
}

fn Table.add(edit self, take row: List<Text>) { @rows.push(row) }

// The rows are indented. With none, the headings are left out too.
fn Table.text(self) -> Text {
  var text = ""
  if @rows.size == 1 { return text }
  for line in unicode.format_table(@rows, @alignments).lines() { text.add("  {line}\n") }
  text
}
