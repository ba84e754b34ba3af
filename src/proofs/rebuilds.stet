// Why putting back the changes that free the most bytes gives the shortest list.
part of rebuilds

// These are all the small changes that free bytes, each once, with the most bytes first.
spec fn are_payers(advice: Advice, min_saving: Int, changes: [Change]) -> Bool {
  changes.all_distinct(change => change.library)
    and (every change in changes {
      advice.is_true(change) and change.saved < min_saving and change.added < 0
    })
    and (every at in 0..min(advice.today.size, advice.suggested.size) {
      if is_small(advice, at, min_saving) and advice.suggested[at].bytes < advice.today[at].bytes {
        lists(changes, at)
      }
    })
    and every i, first in changes {
      every j, second in changes {
        if i <= j { first.added <= second.added }
      }
    }
}

// The picks make all the large changes, and just these small ones.
spec fn has_made(advice: Advice, min_saving: Int, picks: [Choice], small: [Change]) -> Bool {
  picks.size == advice.today.size
    and picks.size == advice.suggested.size
    and every at, pick in picks {
      pick
        == if is_small(advice, at, min_saving) and not lists(small, at) {
          advice.today[at]
        } else {
          advice.suggested[at]
        }
    }
}

proof fn none_is_shortest(advice: Advice, min_saving: Int, picks: [Choice]) {
  require picks.size == advice.today.size
  require every at, pick in picks {
    if is_small(advice, at, min_saving) { pick == advice.today[at] }
  }

  claim is_shortest(advice, min_saving, picks)
}

// Charge each rebuild the bytes that the next change would free. The changes that were made each
// free at least that, and the others at most that, so no list costs less than this one. One that
// takes fewer bytes must then have more rebuilds.
proof fn needs_another(
  advice: Advice,
  min_saving: Int,
  changes: [Change],
  done: Int,
  picks: [Choice],
) {
  require are_payers(advice, min_saving, changes), 0 <= done < changes.size
  require has_made(advice, min_saving, picks, changes[..done])
  claim every other: List<Choice> {
    if has_same_large(advice, min_saving, other, picks) and bytes_of(other) < bytes_of(picks) {
      rebuild_count(advice.today, other) > rebuild_count(advice.today, picks)
    }
  } by {
    if has_same_large(advice, min_saving, other, picks) {
      charged_in_all(advice.today, picks, other, -changes[done].added)
    }
  }
}

spec fn charged(today: Choice, pick: Choice, charge: Int) -> Int {
  if pick == today { pick.bytes } else { pick.bytes + charge }
}

proof fn charged_in_all(today: [Choice], picks: [Choice], other: [Choice], charge: Int) {
  require picks.size == today.size, other.size == today.size
  require every at, current in today {
    charged(current, picks[at], charge) <= charged(current, other[at], charge)
  }

  claim bytes_of(picks) + charge * rebuild_count(today, picks)
    <= bytes_of(other) + charge * rebuild_count(today, other)

  if today.size > 0 {
    last = today.size - 1
    charged_in_all(today[..last], picks[..last], other[..last], charge)
    count_last(today, picks)
  }
}

proof fn count_last(today: [Choice], picks: [Choice]) {
  require picks.size == today.size, today.size > 0

  spec last = today.size - 1
  claim rebuild_count(today, picks)
    == rebuild_count(today[..last], picks[..last]) + Int(picks[last] != today[last])
}

proof fn no_larger(picks: [Choice], other: [Choice]) {
  require picks.size == other.size, every at, pick in picks { pick.bytes <= other[at].bytes }
  claim bytes_of(picks) <= bytes_of(other)
}

proof fn one_more(today: [Choice], picks: [Choice], at: Int, pick: Choice) {
  require picks.size == today.size, 0 <= at < picks.size
  claim rebuild_count(today, picks.with_item_at(at, pick))
    == rebuild_count(today, picks) - Int(picks[at] != today[at]) + Int(pick != today[at])
}

proof fn all_paid(advice: Advice, min_saving: Int, changes: [Change], picks: [Choice]) {
  require are_payers(advice, min_saving, changes), has_made(advice, min_saving, picks, changes)
  claim bytes_of(picks) <= bytes_of(advice.suggested)
}

proof fn large_add_up(today: [Choice], picks: [Choice], min_saving: Int) {
  require picks.size == today.size, min_saving >= 0
  require every at, pick in picks {
    pick == today[at] or today[at].comparisons - pick.comparisons >= min_saving
  }

  claim picks == today or comparisons_of(today) - comparisons_of(picks) >= min_saving
}

proof fn each_is_needed(advice: Advice, min_saving: Int, picks: List<Choice>) {
  require picks.size == advice.today.size, picks.size == advice.suggested.size
  require every at, pick in picks { pick == advice.suggested[at] or pick == advice.today[at] }
  require is_shortest(advice, min_saving, picks)
  claim every at, pick in picks {
    if is_small(advice, at, min_saving) and pick != advice.today[at] {
      bytes_of(picks) - pick.bytes + advice.today[at].bytes > advice.budget
    }
  } by {
    one_more(advice.today, picks, at, advice.today[at])
  }
}
