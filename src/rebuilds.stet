// Leaves out the suggested changes that aren't worth rebuilding a library for.
import ./advice { Advice, Change }
import ./forecast { Choice }
import ./plan { total_bytes, total_comparisons }

pub type MinSaving = Int where it >= 0

// A change is small if it saves fewer than `min_saving` comparisons. Libraries that shrink pay for
// those that grow, so a small change stays if the budget can't be met without it. It also stays if
// the programs would otherwise be slower than today, when today's sizes fit.
pub fn without_small_changes(take advice: Advice, min_saving: MinSaving) -> Advice {
  limits = Limits(advice)
  small = advice.changes()
    .filter(change => change.saved < min_saving)
    .sorted_by(change => turn_to_stay(change))

  var draft = Draft(advice.suggested)
  for change in small { draft.pick(change.library, advice.today[change.library]) }

  // At worst they're all put back, and the whole advice is within the limits.
  var kept = List<Change>()
  for change in small {
    if limits.allow(draft.bytes, draft.comparisons) { break }
    draft.pick(change.library, advice.suggested[change.library])
    kept.push(change)
  }

  // A later one may have made an earlier one needless.
  while kept.find_last_where(change => {
    limits.allow(draft.bytes - change.added, draft.comparisons + change.saved)
  }) is some(at) {
    library = kept.remove(at).library
    draft.pick(library, advice.today[library])
  }

  Advice { ..advice, suggested: draft.picks }
}

// First come the changes that free the most bytes and lose nothing, then those that lose the least
// for each byte that they free, and last those that do the most to make up for such losses.
fn turn_to_stay(change: Change) -> (Int, F64) {
  if change.added >= 0 { return (2, F64(-change.saved)) }
  if change.saved >= 0 { return (0, F64(change.added)) }
  (1, F64(change.saved) / F64(change.added))
}

// The most that any suggestion may take. Comparisons have no limit if today's sizes don't fit.
type Limits { bytes: Int, comparisons: Int? }

fn Limits.new(advice: Advice) -> Limits {
  today_fits = total_bytes(advice.today) <= advice.budget
  Limits {
    bytes: advice.budget,
    comparisons: if today_fits { total_comparisons(advice.today) } else { none },
  }
}

fn Limits.allow(self, bytes: Int, comparisons: Int) -> Bool {
  bytes <= @bytes and not (@comparisons is some(most) and comparisons > most)
}

// A choice for each library, and their totals.
type Draft { picks: List<Choice>, bytes: Int, comparisons: Int }

fn Draft.new(picks: [Choice]) -> Draft {
  Draft { picks, bytes: total_bytes(picks), comparisons: total_comparisons(picks) }
}

fn Draft.pick(edit self, library: Size, choice: Choice) {
  @bytes += choice.bytes - @picks[library].bytes
  @comparisons += choice.comparisons - @picks[library].comparisons
  @picks[library] = choice
}
