// Leaves out the suggested changes that aren't worth rebuilding a library for.
import ./advice { Advice, Change }
import ./forecast { Choice }
import ./plan { bytes_of, comparisons_of, total_bytes, total_comparisons }

pub type MinSaving = Int where it >= 0

// A change is small if it saves fewer than `min_saving` comparisons. Libraries that shrink pay for
// those that grow, so a small change stays if the budget can't be met without it. It also stays if
// the programs would otherwise be slower than today, when today's sizes fit.
pub fn without_small_changes(take advice: Advice, min_saving: MinSaving) -> Advice {
  proved require advice.today.size == advice.suggested.size
  proved require every at, new in advice.suggested {
    if new.sizes == advice.today[at].sizes { new == advice.today[at] }
  }

  claim result.budget == advice.budget and result.today == advice.today
  claim result.suggested.size == advice.suggested.size

  // Each library has the sizes that were chosen for it, or today's if the change was small.
  claim every at, pick in result.suggested {
    pick == advice.suggested[at] or is_small(advice, at, min_saving) and pick == advice.today[at]
  }

  // What's left keeps to the budget, and costs no more than today's sizes if those fit it.
  claim if is_safe(advice, bytes_of(advice.suggested), comparisons_of(advice.suggested)) {
    is_safe(advice, bytes_of(result.suggested), comparisons_of(result.suggested))
  }

  // If doing nothing would keep the budget, any rebuilds are worth it when taken together.
  claim if bytes_of(advice.today) <= advice.budget {
    result.suggested == advice.today
      or comparisons_of(advice.today) - comparisons_of(result.suggested) >= min_saving
  }

  // Every small change is left out if the others fit the budget.
  claim if bytes_of(only_large(advice, min_saving)) <= advice.budget {
    result.suggested == only_large(advice, min_saving)
  }

  // No small change stays that could be left out.
  claim every at, pick in result.suggested {
    if is_small(advice, at, min_saving) and pick != advice.today[at] {
      not is_safe(
        advice,
        bytes_of(result.suggested) - pick.bytes + advice.today[at].bytes,
        comparisons_of(result.suggested) - pick.comparisons + advice.today[at].comparisons,
      )
    }
  }

  limits = Limits(advice)
  small = small_changes(advice, min_saving)
  var draft = Draft(advice.suggested)
  for done, change in small {
    invariant draft.picks.size == advice.suggested.size
    invariant every at, pick in draft.picks {
      pick == if lists(small[..done], at) { advice.today[at] } else { advice.suggested[at] }
    }

    draft.pick(change.library, advice.today[change.library])
  }

  spec large = only_large(advice, min_saving)
  prove draft.picks == large
  prove comparisons_of(large) <= comparisons_of(advice.today)
  if not limits.allow(draft.bytes, draft.comparisons) {
    prove bytes_of(large) > advice.budget
    kept = draft.put_back(advice, limits, small)

    // At worst they're all put back, which gives the whole advice again.
    prove if kept == small { draft.picks == advice.suggested }
    draft.leave_out_needless(advice, limits, kept)
  }

  Advice { ..advice, suggested: draft.picks }
}

// They're in the order in which they'd be put back.
fn small_changes(advice: Advice, min_saving: Int) -> List<Change> {
  claim every change in result { advice.is_true(change) }
  claim every at, _ in advice.suggested { lists(result, at) == is_small(advice, at, min_saving) }

  advice.changes()
    .filter(change => change.saved < min_saving)
    .sorted_by(change => turn_to_stay(change))
}

// Makes the changes in turn until the limits are met, and returns those that it made.
fn Draft.put_back(edit self, advice: Advice, limits: Limits, changes: [Change]) -> List<Change> {
  proved require every change in changes { advice.is_true(change) }
  proved require @picks.size == advice.suggested.size
  claim every change in result { changes.has(change) }
  claim result == changes or limits.allows(@bytes, @comparisons)
  claim @picks.size == advice.suggested.size
  claim every at, pick in @picks {
    pick == if lists(result, at) { advice.suggested[at] } else { (old @picks)[at] }
  }

  for done, change in changes {
    if limits.allow(@bytes, @comparisons) { return changes[..done] }
    @pick(change.library, advice.suggested[change.library])
  }

  changes
}

// A later change may have made an earlier one needless.
fn Draft.leave_out_needless(edit self, advice: Advice, limits: Limits, take kept: List<Change>) {
  proved require every change in kept { advice.is_true(change) }
  proved require @picks.size == advice.suggested.size and @picks.size == advice.today.size
  proved require every at, pick in @picks {
    pick == advice.suggested[at] or pick == advice.today[at]
  }

  claim @picks.size == advice.suggested.size
  claim if limits.allows(old @bytes, old @comparisons) { limits.allows(@bytes, @comparisons) }
  claim every at, pick in @picks {
    pick == (old @picks)[at] or lists(old kept, at) and pick == advice.today[at]
  }

  claim every change in old kept {
    @picks[change.library] == advice.today[change.library]
      or not limits.allows(@bytes - change.added, @comparisons + change.saved)
  }

  while kept.find_last_where(change => {
    limits.allow(@bytes - change.added, @comparisons + change.saved)
  }) is some(last) {
    invariant every change in kept { (old kept).has(change) }
    invariant every at, pick in @picks {
      pick == (old @picks)[at] or lists(old kept, at) and pick == advice.today[at]
    }

    invariant every change in old kept {
      kept.has(change) or @picks[change.library] == advice.today[change.library]
    }

    library = kept.remove(last).library
    @pick(library, advice.today[library])
  }
}

spec fn is_small(advice: Advice, library: Int, min_saving: Int) -> Bool {
  advice.today.get(library) is some(current)
    and advice.suggested.get(library) is some(new)
    and new.sizes != current.sizes
    and current.comparisons - new.comparisons < min_saving
}

spec fn lists(changes: [Change], library: Int) -> Bool {
  any change in changes { change.library == library }
}

spec fn only_large(advice: Advice, min_saving: Int) -> List<Choice> {
  range_list(0, min(advice.today.size, advice.suggested.size)).map(at => {
    if is_small(advice, at, min_saving) { advice.today[at] } else { advice.suggested[at] }
  })
}

// These totals are within the budget, and cost no more than today's sizes if those fit it too.
spec fn is_safe(advice: Advice, bytes: Int, comparisons: Int) -> Bool {
  bytes <= advice.budget
    and (bytes_of(advice.today) > advice.budget or comparisons <= comparisons_of(advice.today))
}

// First come the changes that free the most bytes and lose nothing, then those that lose the least
// for each byte that they free, and last those that do the most to make up for such losses.
fn turn_to_stay(change: Change) -> (Int, F64) {
  if change.added >= 0 { return (2, F64(-change.saved)) }
  if change.saved >= 0 { return (0, F64(change.added)) }
  (1, F64(change.saved) / F64(change.added))
}

// The most that any suggestion may take. Comparisons have no limit if today's sizes don't fit.
type Limits { bytes: Int, comparisons: Int? }

fn Limits.new(advice: Advice) -> Limits {
  claim every bytes: Int {
    every comparisons: Int {
      result.allows(bytes, comparisons) == is_safe(advice, bytes, comparisons)
    }
  }

  today_fits = total_bytes(advice.today) <= advice.budget
  Limits {
    bytes: advice.budget,
    comparisons: if today_fits { total_comparisons(advice.today) } else { none },
  }
}

fn Limits.allow(self, bytes: Int, comparisons: Int) -> Bool {
  bytes <= @bytes and not (@comparisons is some(most) and comparisons > most)
}

spec fn Limits.allows(self, bytes: Int, comparisons: Int) -> Bool {
  bytes <= @bytes and comparisons <= (@comparisons else comparisons)
}

// A choice for each library, and their totals.
type Draft { picks: List<Choice>, bytes: Int, comparisons: Int }
  claim @bytes == bytes_of(@picks) and @comparisons == comparisons_of(@picks)

fn Draft.new(picks: [Choice]) -> Draft {
  Draft { picks, bytes: total_bytes(picks), comparisons: total_comparisons(picks) }
}

fn Draft.pick(edit self, library: Size, choice: Choice) {
  @bytes += choice.bytes - @picks[library].bytes
  @comparisons += choice.comparisons - @picks[library].comparisons
  @picks[library] = choice
}
