// Reads a printed report back, and writes the model's answers as a report would.
import ../worlds { ModelSizes, Pick, World }

pub fn unpadded(line: Str) -> Text { line.words().map(word => "{word}").join(" ") }

// The paragraph of a report that begins with this title, by lines.
pub fn paragraph(report: Str, title: Str) -> List<Text> {
  found = report.split_text("\n\n").first_where(each => each.starts_with(title))
    else panic("there's no {title}")
  found.lines().map(line => unpadded(line))
}

pub fn number(cell: Str) -> Int {
  cell.replace(",", "").to_int() else panic("{cell} isn't a number")
}

pub fn count_or_none(count: Int) -> Text {
  if count == 0 { "none" } else { "{count}" }
}

pub fn library_list(picks: [Pick]) -> Text { picks.map(pick => "lib{pick}").join(", ") }

pub fn program_list(programs: [Int]) -> Text { programs.map(at => "app{at}").join(", ") }

pub const needed = " needed for the budget"

pub fn noted_rows(report: Str) -> List<Text> {
  paragraph(report, "Suggested").filter(line => line.contains("="))
}

pub fn change_rows(report: Str) -> List<Text> {
  noted_rows(report).map(row => "{row.trim_suffix(needed)}")
}

pub fn column(row: Str, at: Size) -> Int { number(row.words().list()[at]) }

// Makes just the changes that a report lists, and compares each row and the totals with the model.
pub fn expect_promises_kept(world: World, budget: Int, report: Str) {
  var after = copy world
  for row in change_rows(report) {
    cells = row.words().list()
    [name, old_words, old_buckets, words, buckets] =
      cells.last_items(5) else panic("a row is short")
    library = number(name.trim_prefix("lib"))
    before = copy after
    current = before.libraries[library].sizes
    expect "{old_words} {old_buckets}" == "words={1 << current.order} buckets={current.buckets}"
    after.libraries[library].sizes = ModelSizes {
      order: u64(number(words.trim_prefix("words="))).trailing_zeros(),
      buckets: number(buckets.trim_prefix("buckets=")),
    }

    expect number(cells[0]) == before.comparisons() - after.comparisons()
    expect number(cells[1]) == after.bytes() - before.bytes()
  }

  expect after.bytes() <= budget
  if world.bytes() <= budget { expect after.comparisons() <= world.comparisons() }
  expect paragraph(report, "Budget") == [
    "Budget: {budget.with_commas()} bytes",
    "bytes comparisons",
    "today {world.bytes().with_commas()} {world.comparisons().with_commas()}",
    "suggested {after.bytes().with_commas()} {after.comparisons().with_commas()}",
  ]
}
