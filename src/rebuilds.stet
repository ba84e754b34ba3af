// Leaves out the suggested changes that aren't worth rebuilding a library for.
part proofs/rebuilds

import ./advice { Advice, Change }
import ./forecast { Choice }
import ./plan { bytes_of, comparisons_of, total_bytes, total_comparisons }

pub type MinSaving = Int where it >= 0

// A change is small if it saves fewer than `min_saving` comparisons. Libraries that shrink pay for
// those that grow, so a small change stays if the budget can't be met without it. But if today's
// sizes fit and paying would eat the saving, the large changes that add bytes go instead.
pub fn without_small_changes(take advice: Advice, min_saving: MinSaving) -> Advice {
  proved require advice.today.size == advice.suggested.size
  proved require every at, new in advice.suggested {
    if new.sizes == advice.today[at].sizes { new == advice.today[at] }
  }

  claim result.budget == advice.budget and result.today == advice.today
  claim result.suggested.size == advice.suggested.size

  // Each library has the sizes that were chosen for it, or today's.
  claim every at, pick in result.suggested {
    pick == advice.suggested[at] or pick == advice.today[at]
  }

  // A large change is left out only if it adds bytes, and today's sizes fit.
  claim every at, pick in result.suggested {
    if pick != advice.suggested[at] and not is_small(advice, at, min_saving) {
      advice.suggested[at].bytes > pick.bytes and bytes_of(advice.today) <= advice.budget
    }
  }

  claim if bytes_of(advice.suggested) <= advice.budget {
    bytes_of(result.suggested) <= advice.budget
  }

  // If doing nothing would keep the budget, any rebuilds are worth it when taken together.
  claim if bytes_of(advice.today) <= advice.budget {
    result.suggested == advice.today
      or comparisons_of(advice.today) - comparisons_of(result.suggested) >= min_saving
  }

  // Every small change is left out if the others fit the budget.
  claim if bytes_of(only_large(advice, min_saving)) <= advice.budget {
    result.suggested == only_large(advice, min_saving)
  }

  // No small change stays that could be left out.
  claim every at, pick in result.suggested {
    if is_small(advice, at, min_saving) and pick != advice.today[at] {
      bytes_of(result.suggested) - pick.bytes + advice.today[at].bytes > advice.budget
    }
  }

  // Nor could fewer small changes pay for the same large ones.
  claim is_shortest(advice, min_saving, result.suggested)

  large = advice.changes().filter(change => change.saved >= min_saving)
  var draft = Draft(advice, large)
  prove draft.picks == only_large(advice, min_saving)
  draft.put_back(advice, min_saving)

  saved = total_comparisons(advice.today) - total_comparisons(draft.picks)
  if saved < min_saving and total_bytes(advice.today) <= advice.budget {
    draft = Draft(advice, large.filter(change => change.added <= 0))
    proof none_is_shortest(advice, min_saving, draft.picks)
    proof large_add_up(advice.today, draft.picks, min_saving)
    proof large_add_up(advice.today, only_large(advice, min_saving), min_saving)
    proof no_larger(draft.picks, advice.today)
  }

  proof each_is_needed(advice, min_saving, draft.picks)

  Advice { ..advice, suggested: draft.picks }
}

// The small changes that free bytes, most bytes first, and then largest saving first.
fn payers(advice: Advice, min_saving: Int) -> List<Change> {
  claim are_payers(advice, min_saving, result)

  advice.changes()
    .filter(change => change.saved < min_saving and change.added < 0)
    .sorted_by(change => (change.added, -change.saved))
}

// Makes as few small changes as will meet the budget. Only the last needn't free the most bytes, so
// it's the one that saves the most.
fn Draft.put_back(edit self, advice: Advice, min_saving: Int) {
  proved require advice.today.size == advice.suggested.size
  proved require @picks == only_large(advice, min_saving)
  spec large = only_large(advice, min_saving)
  claim has_same_large(advice, min_saving, @picks, large)
  claim if old @bytes <= advice.budget { @picks == large }
  claim if bytes_of(advice.suggested) <= advice.budget { @bytes <= advice.budget }
  claim is_shortest(advice, min_saving, @picks)

  changes = payers(advice, min_saving)
  proof none_is_shortest(advice, min_saving, @picks)
  for done, next in changes {
    // A change is only added when no list of the present length fits.
    invariant is_shortest(advice, min_saving, @picks)
    invariant @bytes <= advice.budget or has_made(advice, min_saving, @picks, changes[..done])

    excess = @bytes - advice.budget
    if excess <= 0 { return }
    change = if -next.added < excess {
      next
    } else {
      changes[done..].filter(each => -each.added >= excess).max_by(each => each.saved)
        else panic("the next change frees enough")
    }

    spec before = @picks
    proof needs_another(advice, min_saving, changes, done, before)
    @pick(change.library, advice.suggested[change.library])
    proof one_more(advice.today, before, change.library, advice.suggested[change.library])
  }

  prove if @bytes > advice.budget { @bytes <= bytes_of(advice.suggested) } by {
    all_paid(advice, min_saving, changes, @picks)
  }
}

spec fn is_small(advice: Advice, library: Int, min_saving: Int) -> Bool {
  advice.today.get(library) is some(current)
    and advice.suggested.get(library) is some(new)
    and new.sizes != current.sizes
    and current.comparisons - new.comparisons < min_saving
}

// No list with the same large changes and fewer small ones fits the budget.
spec fn is_shortest(advice: Advice, min_saving: Int, picks: [Choice]) -> Bool {
  every other: List<Choice> {
    if has_same_large(advice, min_saving, other, picks) and bytes_of(other) <= advice.budget {
      rebuild_count(advice.today, other) >= rebuild_count(advice.today, picks)
    }
  }
}

// `other` makes the same large changes as `picks`, and any of the small ones.
spec fn has_same_large(advice: Advice, min_saving: Int, other: [Choice], picks: [Choice]) -> Bool {
  other.size == picks.size and every at, pick in other {
    if is_small(advice, at, min_saving) {
      pick == advice.today[at] or pick == advice.suggested[at]
    } else {
      pick == picks[at]
    }
  }
}

spec fn rebuild_count(today: [Choice], picks: [Choice]) -> Int {
  range_list(0, min(today.size, picks.size)).count(at => picks[at] != today[at])
}

spec fn lists(changes: [Change], library: Int) -> Bool {
  any change in changes { change.library == library }
}

spec fn only_large(advice: Advice, min_saving: Int) -> List<Choice> {
  range_list(0, min(advice.today.size, advice.suggested.size)).map(at => {
    if is_small(advice, at, min_saving) { advice.today[at] } else { advice.suggested[at] }
  })
}

// A choice for each library, and the bytes that they take.
type Draft { picks: List<Choice>, bytes: Int }
  claim @bytes == bytes_of(@picks)

// Today's sizes, with just these changes made.
fn Draft.new(advice: Advice, changes: [Change]) -> Draft {
  claim result.picks.size == advice.today.size
  claim every at, pick in result.picks {
    pick == if lists(changes, at) { advice.suggested[at] } else { advice.today[at] }
  }

  var draft = Draft { picks: advice.today, bytes: total_bytes(advice.today) }
  for done, change in changes {
    invariant every at, pick in draft.picks {
      pick == if lists(changes[..done], at) { advice.suggested[at] } else { advice.today[at] }
    }

    draft.pick(change.library, advice.suggested[change.library])
  }

  draft
}

fn Draft.pick(edit self, library: Size, choice: Choice) {
  @bytes += choice.bytes - @picks[library].bytes
  @picks[library] = choice
}
