// Leaves out the suggested changes that aren't worth rebuilding a library for.
part proofs/rebuilds

import ./advice { Advice, Change }
import ./forecast { Choice }
import ./plan { bytes_of, comparisons_of, total_bytes }

pub type MinSaving = Int where it >= 0

// A change is small if it saves fewer than `min_saving` comparisons. The large ones are listed,
// with as few small ones as will pay for their bytes. But if today's sizes fit and paying would eat
// the saving, the list has just the large changes that add no bytes.
pub fn without_small_changes(take advice: Advice, min_saving: MinSaving) -> Advice {
  proved require is_consistent(advice)

  claim result.budget == advice.budget and result.today == advice.today
  claim result.suggested.size == advice.suggested.size

  // Each library has the sizes that were chosen for it, or today's.
  claim every at, pick in result.suggested {
    pick == advice.suggested[at] or pick == advice.today[at]
  }

  // A large change is left out only if it adds bytes, and today's sizes fit.
  claim every at, pick in result.suggested {
    if pick != advice.suggested[at] and not is_small(advice, at, min_saving) {
      advice.suggested[at].bytes > pick.bytes and bytes_of(advice.today) <= advice.budget
    }
  }

  claim if bytes_of(advice.suggested) <= advice.budget {
    bytes_of(result.suggested) <= advice.budget
  }

  // If doing nothing would keep the budget, any rebuilds are worth it when taken together.
  claim if bytes_of(advice.today) <= advice.budget {
    result.suggested == advice.today
      or comparisons_of(advice.today) - comparisons_of(result.suggested) >= min_saving
  }

  // Every small change is left out if the others fit the budget.
  claim if bytes_of(only_large(advice, min_saving)) <= advice.budget {
    result.suggested == only_large(advice, min_saving)
  }

  // Fewer small changes couldn't pay for the same large ones.
  claim is_shortest(advice, min_saving, result.suggested)

  // The payers are just the small changes that stay.
  claim every at, pick in result.suggested {
    result.payers.has(at) == (is_small(advice, at, min_saving) and pick != advice.today[at])
  }

  Split { large, offers } = split(advice, min_saving)
  spare = advice.budget - total_bytes(advice.today)
  payers = fewest_payers(offers, large.sum(change => change.added) - spare)
  saved = large.sum(change => change.saved) + payers.sum(change => change.saved)

  if spare >= 0 and saved < min_saving {
    free = large.filter(change => change.added <= 0)

    // These fit as today's sizes do, and each saves enough by itself.
    proof free_list_is_right(advice, min_saving, large, free)
    with_only(advice, free, [])
  } else {
    // These fit if the whole advice does, and no shorter list would.
    proof paid_list_is_right(advice, min_saving, large, offers, payers)
    with_only(advice, large, payers)
  }
}

// `offers` has the small changes that free bytes. The most bytes come first, then the largest
// saving, and then the report's order, since the sort is stable.
data Split { large: List<Change>, offers: List<Change> }

fn split(advice: Advice, min_saving: Int) -> Split {
  proved require advice.today.size == advice.suggested.size
  claim are_large(advice, min_saving, result.large)
  claim are_offers(advice, min_saving, result.offers)

  changes = advice.changes()
  Split {
    large: changes.filter(change => is_large(change, min_saving)),
    offers: changes
      .filter(change => not is_large(change, min_saving) and change.added < 0)
      .sorted_by(change => (change.added, -change.saved)),
  }
}

fn is_large(change: Change, min_saving: Int) -> Bool { change.saved >= min_saving }

// Takes as few offers as will free `excess` bytes. Only the last needn't be the one that frees the
// most.
fn fewest_payers(offers: [Change], excess: Int) -> List<Change> {
  claim are_fewest(offers, excess, result)

  var payers = List<Change>(), owed = excess
  if owed <= 0 { return payers }
  for at, offer in offers {
    invariant payers == offers[..at] and owed == excess + added_by(payers) and owed > 0

    if -offer.added >= owed {
      payers.push(last_payer(offers[at..], owed))
      break
    }

    payers.push(offer)
    owed += offer.added
  }

  payers
}

// Of the offers that free enough, it's the one that saves the most, and on a tie the one that frees
// the most. `max_by` leaves any other tie to the first, and so to the report's order.
fn last_payer(offers: [Change], owed: Int) -> Change {
  claim offers.has(result) and -result.added >= owed

  offers.filter(offer => -offer.added >= owed).max_by(offer => (offer.saved, -offer.added))
    else panic("the first offer frees enough")
}

// Every other library keeps today's sizes.
fn with_only(advice: Advice, large: [Change], payers: [Change]) -> Advice {
  proved require advice.today.size == advice.suggested.size
  claim result.budget == advice.budget and result.today == advice.today
  claim result.suggested == picks_with(advice, large + payers)
  claim every at: Size { result.payers.has(at) == lists(payers, at) }

  changes = large + payers
  var picks = copy advice.today
  for done, change in changes {
    invariant picks.size == advice.today.size and every at, pick in picks {
      pick == if lists(changes[..done], at) { advice.suggested[at] } else { advice.today[at] }
    }

    picks[change.library] = advice.suggested[change.library]
  }

  Advice { ..advice, suggested: picks, payers: Set.of(payers.map(change => change.library)) }
}

// A library whose sizes don't change has today's figures.
spec fn is_consistent(advice: Advice) -> Bool {
  advice.today.size == advice.suggested.size and every at, new in advice.suggested {
    if new.sizes == advice.today[at].sizes { new == advice.today[at] }
  }
}

// This is kept apart from `is_large`, so that one slip can't change both the code and its claims.
spec fn is_small(advice: Advice, library: Int, min_saving: Int) -> Bool {
  advice.today.get(library) is some(current)
    and advice.suggested.get(library) is some(new)
    and new.sizes != current.sizes
    and current.comparisons - new.comparisons < min_saving
}

// No list with the same large changes and fewer small ones fits the budget.
spec fn is_shortest(advice: Advice, min_saving: Int, picks: [Choice]) -> Bool {
  every other: List<Choice> {
    if has_same_large(advice, min_saving, other, picks) and bytes_of(other) <= advice.budget {
      rebuild_count(advice.today, other) >= rebuild_count(advice.today, picks)
    }
  }
}

// `other` makes the same large changes as `picks`, and any of the small ones.
spec fn has_same_large(advice: Advice, min_saving: Int, other: [Choice], picks: [Choice]) -> Bool {
  other.size == picks.size and every at, pick in other {
    if is_small(advice, at, min_saving) {
      pick == advice.today[at] or pick == advice.suggested[at]
    } else {
      pick == picks[at]
    }
  }
}

spec fn rebuild_count(today: [Choice], picks: [Choice]) -> Int {
  range_list(0, min(today.size, picks.size)).count(at => picks[at] != today[at])
}

spec fn lists(changes: [Change], library: Int) -> Bool {
  any change in changes { change.library == library }
}

spec fn only_large(advice: Advice, min_saving: Int) -> List<Choice> {
  range_list(0, min(advice.today.size, advice.suggested.size)).map(at => {
    if is_small(advice, at, min_saving) { advice.today[at] } else { advice.suggested[at] }
  })
}

// Today's sizes, with just these changes made.
spec fn picks_with(advice: Advice, changes: [Change]) -> List<Choice> {
  range_list(0, min(advice.today.size, advice.suggested.size)).map(at => {
    if lists(changes, at) { advice.suggested[at] } else { advice.today[at] }
  })
}
