// Reads a printed report back, and writes the model's answers as a report would.
import ../worlds { Pick }

pub fn unpadded(line: Str) -> Text { line.words().map(word => "{word}").join(" ") }

// The paragraph of a report that begins with this title, by lines.
pub fn paragraph(report: Str, title: Str) -> List<Text> {
  found = report.split_text("\n\n").first_where(each => each.starts_with(title))
    else panic("there's no {title}")
  found.lines().map(line => unpadded(line))
}

pub fn number(cell: Str) -> Int {
  cell.replace(",", "").to_int() else panic("{cell} isn't a number")
}

pub fn count_or_none(count: Int) -> Text {
  if count == 0 { "none" } else { "{count}" }
}

pub fn library_list(picks: [Pick]) -> Text { picks.map(pick => "lib{pick}").join(", ") }

pub fn program_list(programs: [Int]) -> Text { programs.map(at => "app{at}").join(", ") }
