// Reads a printed report back, and writes the model's answers as a report would.
import ../worlds { ModelLookup, ModelSizes, World }

pub fn unpadded(line: Str) -> Text { line.words().map(word => "{word}").join(" ") }

// The paragraph of a report that begins with this title, by lines.
pub fn paragraph(report: Str, title: Str) -> List<Text> {
  found = report.split_text("\n\n").first_where(each => each.starts_with(title))
    else panic("there's no {title}")
  found.lines().map(line => unpadded(line))
}

fn number(cell: Str) -> Int {
  cell.replace(",", "").to_int() else panic("{cell} isn't a number")
}

pub fn count_or_none(count: Int) -> Text {
  if count == 0 { "none" } else { "{count}" }
}

// Lists the model's libraries or programs, as in "lib0, lib2".
pub fn name_list<T: Shown>(prefix: Str, positions: [T]) -> Text {
  positions.map(at => "{prefix}{at}").join(", ")
}

// What a lookup binds to in the model.
pub fn bound_name(lookup: ModelLookup) -> Text {
  lookup.library.map(pick => "lib{pick}") else "(missing)"
}

pub const budget_note = "needed for the budget"

// A row of the suggested sizes. `rate` is empty if the row has none.
pub data ChangeRow {
  saved: Int,
  added: Int,
  rate: Text,
  library: Text,
  today: ModelSizes,
  suggested: ModelSizes,
  has_budget_note: Bool,
}

pub fn change_rows(report: Str) -> List<ChangeRow> {
  paragraph(report, "Suggested").filter(line => line.contains("=")).map(line => {
    cells = line.trim_suffix(budget_note).words().list()
    [library, old_words, old_buckets, words, buckets] =
      cells.last_items(5) else panic("a row is short")
    ChangeRow {
      saved: number(cells[0]),
      added: number(cells[1]),
      rate: cells[2..cells.size - 5].join(" "),
      library,
      today: read_sizes(old_words, old_buckets),
      suggested: read_sizes(words, buckets),
      has_budget_note: line.ends_with(" {budget_note}"),
    }
  })
}

fn read_sizes(words: Str, buckets: Str) -> ModelSizes {
  sizes = ModelSizes {
    words_log2: u64(number(words.trim_prefix("words="))).trailing_zeros(),
    buckets: number(buckets.trim_prefix("buckets=")),
  }

  expect "{words} {buckets}" == "words={1 << sizes.words_log2} buckets={sizes.buckets}"
  sizes
}

// Makes just the changes that a report lists, and compares each row and the totals with the model.
pub fn expect_promises_kept(world: World, budget: Int, report: Str) {
  var after = copy world
  for row in change_rows(report) {
    library = number(row.library.trim_prefix("lib"))
    before = copy after
    after.libraries[library].sizes = row.suggested
    expect row.today == before.libraries[library].sizes
    expect row.saved == before.comparisons() - after.comparisons()
    expect row.added == after.bytes() - before.bytes()
  }

  expect after.bytes() <= budget
  if world.bytes() <= budget { expect after.comparisons() <= world.comparisons() }
  expect paragraph(report, "Budget") == [
    "Budget: {budget.with_commas()} bytes",
    "bytes comparisons",
    "today {world.bytes().with_commas()} {world.comparisons().with_commas()}",
    "suggested {after.bytes().with_commas()} {after.comparisons().with_commas()}",
  ]
}
