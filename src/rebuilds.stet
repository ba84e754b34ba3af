// Leaves out the suggested changes that aren't worth rebuilding a library for.
import ./advice { Advice, Change }
import ./forecast { Choice }
import ./plan { bytes_of, comparisons_of, total_bytes, total_comparisons }

pub type MinSaving = Int where it >= 0

// A change is small if it saves fewer than `min_saving` comparisons. Libraries that shrink pay for
// those that grow, so a small change stays if the budget can't be met without it. But if today's
// sizes fit and paying would eat the saving, the large changes that add bytes go instead.
pub fn without_small_changes(take advice: Advice, min_saving: MinSaving) -> Advice {
  proved require advice.today.size == advice.suggested.size
  proved require every at, new in advice.suggested {
    if new.sizes == advice.today[at].sizes { new == advice.today[at] }
  }

  claim result.budget == advice.budget and result.today == advice.today
  claim result.suggested.size == advice.suggested.size

  // Each library has the sizes that were chosen for it, or today's.
  claim every at, pick in result.suggested {
    pick == advice.suggested[at] or pick == advice.today[at]
  }

  // A large change is left out only if it adds bytes, and today's sizes fit.
  claim every at, pick in result.suggested {
    if pick != advice.suggested[at] and not is_small(advice, at, min_saving) {
      advice.suggested[at].bytes > pick.bytes and bytes_of(advice.today) <= advice.budget
    }
  }

  claim if bytes_of(advice.suggested) <= advice.budget {
    bytes_of(result.suggested) <= advice.budget
  }

  // If doing nothing would keep the budget, any rebuilds are worth it when taken together.
  claim if bytes_of(advice.today) <= advice.budget {
    result.suggested == advice.today
      or comparisons_of(advice.today) - comparisons_of(result.suggested) >= min_saving
  }

  // Every small change is left out if the others fit the budget.
  claim if bytes_of(only_large(advice, min_saving)) <= advice.budget {
    result.suggested == only_large(advice, min_saving)
  }

  // No small change stays that could be left out.
  claim every at, pick in result.suggested {
    if is_small(advice, at, min_saving) and pick != advice.today[at] {
      bytes_of(result.suggested) - pick.bytes + advice.today[at].bytes > advice.budget
    }
  }

  // Nor could fewer small changes pay for the same large ones.
  claim every other: List<Choice> {
    if has_same_large(advice, min_saving, other, result.suggested)
        and bytes_of(other) <= advice.budget {
      rebuild_count(advice.today, other) >= rebuild_count(advice.today, result.suggested)
    }
  }

  large = advice.changes().filter(change => change.saved >= min_saving)
  var draft = Draft(advice, large)
  draft.put_back(advice, payers(advice, min_saving))

  saved = total_comparisons(advice.today) - total_comparisons(draft.picks)
  if saved < min_saving and total_bytes(advice.today) <= advice.budget {
    draft = Draft(advice, large.filter(change => change.added <= 0))
  }

  Advice { ..advice, suggested: draft.picks }
}

// The small changes that free bytes, most bytes first, and then largest saving first.
fn payers(advice: Advice, min_saving: Int) -> List<Change> {
  advice.changes()
    .filter(change => change.saved < min_saving and change.added < 0)
    .sorted_by(change => (change.added, -change.saved))
}

// Makes as few of the changes as will meet the budget. Only the last needn't free the most bytes,
// so it's the one that saves the most.
fn Draft.put_back(edit self, advice: Advice, changes: [Change]) {
  for done, next in changes {
    excess = @bytes - advice.budget
    if excess <= 0 { return }
    change = if -next.added < excess {
      next
    } else {
      changes[done..].filter(each => -each.added >= excess).max_by(each => each.saved)
        else panic("the next change frees enough")
    }

    @pick(change.library, advice.suggested[change.library])
  }
}

spec fn is_small(advice: Advice, library: Int, min_saving: Int) -> Bool {
  advice.today.get(library) is some(current)
    and advice.suggested.get(library) is some(new)
    and new.sizes != current.sizes
    and current.comparisons - new.comparisons < min_saving
}

// `other` makes the same large changes as `picks`, and any of the small ones.
spec fn has_same_large(advice: Advice, min_saving: Int, other: [Choice], picks: [Choice]) -> Bool {
  other.size == picks.size and every at, pick in other {
    if is_small(advice, at, min_saving) {
      pick == advice.today[at] or pick == advice.suggested[at]
    } else {
      pick == picks[at]
    }
  }
}

spec fn rebuild_count(today: [Choice], picks: [Choice]) -> Int {
  range_list(0, min(today.size, picks.size)).count(at => picks[at] != today[at])
}

spec fn lists(changes: [Change], library: Int) -> Bool {
  any change in changes { change.library == library }
}

spec fn only_large(advice: Advice, min_saving: Int) -> List<Choice> {
  range_list(0, min(advice.today.size, advice.suggested.size)).map(at => {
    if is_small(advice, at, min_saving) { advice.today[at] } else { advice.suggested[at] }
  })
}

// A choice for each library, and the bytes that they take.
type Draft { picks: List<Choice>, bytes: Int }
  claim @bytes == bytes_of(@picks)

// Today's sizes, with just these changes made.
fn Draft.new(advice: Advice, changes: [Change]) -> Draft {
  var draft = Draft { picks: advice.today, bytes: total_bytes(advice.today) }
  for change in changes { draft.pick(change.library, advice.suggested[change.library]) }
  draft
}

fn Draft.pick(edit self, library: Size, choice: Choice) {
  @bytes += choice.bytes - @picks[library].bytes
  @picks[library] = choice
}
