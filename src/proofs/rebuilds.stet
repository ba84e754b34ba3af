// Why each of the two lists that `without_small_changes` can give keeps its claims.
//
// - Both rest on `changes_add_up`: a list's bytes and saving are the sums of its rows'.
// - `free_list_is_right`: the large changes that add no bytes fit if today's sizes do. By
//   `large_add_up`, they save enough together, since each does.
// - `paid_list_is_right`: by `needs_another`, taking the offers that free the most bytes gives the
//   shortest list. By `all_paid`, it fits if the whole advice does.
//
// Last, `each_is_needed` draws a consequence of being the shortest.
part of rebuilds

spec fn added_by(changes: [Change]) -> Int { changes.sum(change => change.added) }

spec fn saved_by(changes: [Change]) -> Int { changes.sum(change => change.saved) }

// These are some of the advice's changes, each once.
spec fn are_changes(advice: Advice, changes: [Change]) -> Bool {
  changes.all_distinct(change => change.library)
    and every change in changes { advice.is_true(change) }
}

// These are all the large changes.
spec fn are_large(advice: Advice, min_saving: Int, changes: [Change]) -> Bool {
  are_changes(advice, changes)
    and (every change in changes { change.saved >= min_saving })
    and every at in 0..min(advice.today.size, advice.suggested.size) {
      advice.suggested[at].sizes == advice.today[at].sizes
        or is_small(advice, at, min_saving)
        or lists(changes, at)
    }
}

// These are all the small changes that free bytes, with the most bytes first.
spec fn are_offers(advice: Advice, min_saving: Int, changes: [Change]) -> Bool {
  are_changes(advice, changes)
    and (every change in changes { change.saved < min_saving and change.added < 0 })
    and (every at in 0..min(advice.today.size, advice.suggested.size) {
      if is_small(advice, at, min_saving) and advice.suggested[at].bytes < advice.today[at].bytes {
        lists(changes, at)
      }
    })
    and every i, first in changes {
      every j, second in changes {
        if i <= j { first.added <= second.added }
      }
    }
}

// The payers are some first offers, which don't free enough, and then one more. They free enough
// unless they're all the offers that there are.
spec fn are_fewest(offers: [Change], excess: Int, payers: [Change]) -> Bool {
  last = payers.last() else return excess <= 0 or offers.is_empty()
  first = payers.size - 1
  excess > 0
    and payers.size <= offers.size
    and payers[..first] == offers[..first]
    and offers[first..].has(last)
    and excess + added_by(offers[..first]) > 0
    and (excess + added_by(payers) <= 0 or payers == offers)
}

// The picks make all the large changes, and just these small ones.
spec fn has_made(advice: Advice, min_saving: Int, picks: [Choice], small: [Change]) -> Bool {
  picks.size == advice.today.size
    and picks.size == advice.suggested.size
    and every at, pick in picks {
      pick
        == if is_small(advice, at, min_saving) and not lists(small, at) {
          advice.today[at]
        } else {
          advice.suggested[at]
        }
    }
}

proof fn changes_add_up(advice: Advice, changes: [Change]) {
  require advice.today.size == advice.suggested.size, are_changes(advice, changes)
  claim bytes_of(picks_with(advice, changes)) == bytes_of(advice.today) + added_by(changes)
  claim comparisons_of(picks_with(advice, changes))
    == comparisons_of(advice.today) - saved_by(changes)

  if changes.last() is some(last) {
    earlier = changes[..changes.size - 1]
    changes_add_up(advice, earlier)
    prove not lists(earlier, last.library)
    prove picks_with(advice, changes)
      == picks_with(advice, earlier).with_item_at(last.library, advice.suggested[last.library])
  } else {
    prove picks_with(advice, changes) == advice.today
  }
}

proof fn large_are_listed(advice: Advice, min_saving: Int, large: [Change]) {
  require is_consistent(advice), are_large(advice, min_saving, large)
  claim picks_with(advice, large) == only_large(advice, min_saving)
  claim bytes_of(only_large(advice, min_saving)) == bytes_of(advice.today) + added_by(large)

  changes_add_up(advice, large)
}

proof fn free_list_is_right(advice: Advice, min_saving: Int, large: [Change], free: [Change]) {
  require is_consistent(advice), are_large(advice, min_saving, large), min_saving >= 0
  require free == large.filter(change => change.added <= 0)

  spec picks = picks_with(advice, free)
  claim bytes_of(picks) <= bytes_of(advice.today)
  claim picks == advice.today or comparisons_of(advice.today) - comparisons_of(picks) >= min_saving
  claim is_shortest(advice, min_saving, picks)

  // It's never chosen over large changes that fit by themselves, since those save enough.
  claim bytes_of(only_large(advice, min_saving)) == bytes_of(advice.today) + added_by(large)
  claim saved_by(large) >= min_saving or picks == only_large(advice, min_saving)

  changes_add_up(advice, free)
  large_are_listed(advice, min_saving, large)
  large_add_up(free, min_saving)
  none_is_shortest(advice, min_saving, picks)
}

proof fn large_add_up(changes: [Change], min_saving: Int) {
  require min_saving >= 0, every change in changes { change.saved >= min_saving }
  claim changes.is_empty() or saved_by(changes) >= min_saving
}

proof fn paid_list_is_right(
  advice: Advice,
  min_saving: Int,
  large: [Change],
  offers: [Change],
  payers: [Change],
) {
  require is_consistent(advice)
  require are_large(advice, min_saving, large), are_offers(advice, min_saving, offers)
  require are_fewest(offers, bytes_of(advice.today) + added_by(large) - advice.budget, payers)

  spec picks = picks_with(advice, large + payers)
  claim has_made(advice, min_saving, picks, payers)
  claim every change in payers { advice.is_true(change) and change.saved < min_saving }
  claim comparisons_of(advice.today) - comparisons_of(picks) == saved_by(large) + saved_by(payers)
  claim if bytes_of(advice.suggested) <= advice.budget { bytes_of(picks) <= advice.budget }
  claim if bytes_of(only_large(advice, min_saving)) <= advice.budget {
    picks == only_large(advice, min_saving)
  }

  claim is_shortest(advice, min_saving, picks)

  large_are_listed(advice, min_saving, large)
  with_small(advice, min_saving, large, payers)
  if payers == offers { all_paid(advice, min_saving, offers, picks) }
  if payers.last() is some(last) {
    // No list fits that's as short as the one before the last payer.
    first = payers.size - 1
    before = picks_with(advice, large + offers[..first])
    with_small(advice, min_saving, large, offers[..first])
    needs_another(advice, min_saving, offers, first, before)
    prove picks == before.with_item_at(last.library, advice.suggested[last.library])
    one_more(advice.today, before, last.library, advice.suggested[last.library])
  } else {
    none_is_shortest(advice, min_saving, picks)
  }
}

proof fn with_small(advice: Advice, min_saving: Int, large: [Change], small: [Change]) {
  require is_consistent(advice), are_large(advice, min_saving, large)
  require are_changes(advice, small), every change in small { change.saved < min_saving }

  spec picks = picks_with(advice, large + small)
  claim has_made(advice, min_saving, picks, small)
  claim bytes_of(picks) == bytes_of(advice.today) + added_by(large) + added_by(small)
  claim comparisons_of(picks) == comparisons_of(advice.today) - saved_by(large) - saved_by(small)

  changes_add_up(advice, large + small)
}

proof fn none_is_shortest(advice: Advice, min_saving: Int, picks: [Choice]) {
  require picks.size == advice.today.size
  require every at, pick in picks {
    if is_small(advice, at, min_saving) { pick == advice.today[at] }
  }

  claim is_shortest(advice, min_saving, picks)
}

// Charge each rebuild the bytes that the next change would free. The changes that were made each
// free at least that, and the others at most that, so no list costs less than this one. One that
// takes fewer bytes must then have more rebuilds.
proof fn needs_another(
  advice: Advice,
  min_saving: Int,
  changes: [Change],
  done: Int,
  picks: [Choice],
) {
  require are_offers(advice, min_saving, changes), 0 <= done < changes.size
  require has_made(advice, min_saving, picks, changes[..done])
  claim every other: List<Choice> {
    if has_same_large(advice, min_saving, other, picks) and bytes_of(other) < bytes_of(picks) {
      rebuild_count(advice.today, other) > rebuild_count(advice.today, picks)
    }
  } by {
    if has_same_large(advice, min_saving, other, picks) {
      charged_in_all(advice.today, picks, other, -changes[done].added)
    }
  }
}

spec fn charged(today: Choice, pick: Choice, charge: Int) -> Int {
  if pick == today { pick.bytes } else { pick.bytes + charge }
}

proof fn charged_in_all(today: [Choice], picks: [Choice], other: [Choice], charge: Int) {
  require picks.size == today.size, other.size == today.size
  require every at, current in today {
    charged(current, picks[at], charge) <= charged(current, other[at], charge)
  }

  claim bytes_of(picks) + charge * rebuild_count(today, picks)
    <= bytes_of(other) + charge * rebuild_count(today, other)

  if today.size > 0 {
    last = today.size - 1
    charged_in_all(today[..last], picks[..last], other[..last], charge)
    count_last(today, picks)
  }
}

proof fn count_last(today: [Choice], picks: [Choice]) {
  require picks.size == today.size, today.size > 0

  spec last = today.size - 1
  claim rebuild_count(today, picks)
    == rebuild_count(today[..last], picks[..last]) + Int(picks[last] != today[last])
}

proof fn one_more(today: [Choice], picks: [Choice], at: Int, pick: Choice) {
  require picks.size == today.size, 0 <= at < picks.size
  claim rebuild_count(today, picks.with_item_at(at, pick))
    == rebuild_count(today, picks) - Int(picks[at] != today[at]) + Int(pick != today[at])
}

proof fn all_paid(advice: Advice, min_saving: Int, changes: [Change], picks: [Choice]) {
  require are_offers(advice, min_saving, changes), has_made(advice, min_saving, picks, changes)
  claim bytes_of(picks) <= bytes_of(advice.suggested)
}

// So no small change stays that could be left out.
pub proof fn each_is_needed(advice: Advice, min_saving: MinSaving, kept: Advice) {
  require is_consistent(advice)
  require without_small_changes(advice, min_saving) returns _
  require kept == without_small_changes(advice, min_saving)
  claim every at, pick in kept.suggested {
    if is_small(advice, at, min_saving) and pick != advice.today[at] {
      bytes_of(kept.suggested) - pick.bytes + advice.today[at].bytes > advice.budget
    }
  } by {
    one_more(advice.today, kept.suggested, at, advice.today[at])
  }
}
