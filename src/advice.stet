// Suggests sizes for every library.
import ./entries { Library }
import ./forecast { Choice, forecast_all }
import ./loader { library_cost, section_bytes, total_by_library, total_cost }
import ./manifest { Manifest }
import ./plan {
  BudgetTooSmall, bytes_of, choose, comparisons_of, least_bytes, total_bytes, total_comparisons,
}
import ./replay { Startup, are_bound }
import ./sizes { Sizes }

// Each list has one choice for each library. `payers` has the libraries whose changes --min-saving
// has kept only for the budget's sake.
pub data Advice {
  budget: Int,
  today: List<Choice>,
  suggested: List<Choice>,
  payers: Set<Size> = Set(),
}

// A library whose sizes should change. If it shrinks, `added` is negative, and `saved` may be too.
pub data Change { library: Size, added: Int, saved: Int }

// With no budget, the sections may take as many bytes as they do today.
pub fn advise(distribution: Manifest, startups: [Startup], limit: Size?) -> Advice
    fails BudgetTooSmall {
  proved require are_bound(distribution.libraries, distribution.programs, startups)
  spec libraries = distribution.libraries
  spec today_bytes = libraries.sum(library => section_bytes(library.exports, library.sizes))
  spec least = libraries.sum(library => {
    section_bytes(library.exports, Sizes.least(library.exports.size, library.sizes))
  })

  spec asked = limit else today_bytes

  // A budget is refused only if the least sizes don't fit, and so never if today's do.
  claim if asked < least {
    fails BudgetTooSmall(refusal) and refusal.least == least
  } else {
    succeeds
  }

  claim if today_bytes <= asked { succeeds }

  // The suggestion keeps to the budget that was asked for, going by the sections' real lengths.
  claim if succeeds {
    result.budget == asked and bytes_of(result.suggested) <= asked
  }

  claim if succeeds {
    are_measured(libraries, result.today) and are_measured(libraries, result.suggested)
  }

  claim if succeeds {
    every at, library in libraries { result.today[at].sizes == library.sizes }
  }

  claim if succeeds { bytes_of(result.today) == today_bytes }
  claim if succeeds { result.payers.is_empty() }

  // No library is starved, however little the listed programs use it.
  claim if succeeds {
    every at, library in libraries {
      result.suggested[at].sizes.leaves_room(library.exports.size, library.sizes)
    }
  }

  // If today's sizes fit, the suggested ones cost no more.
  claim if succeeds and bytes_of(result.today) <= result.budget {
    comparisons_of(result.suggested) <= comparisons_of(result.today)
  }

  // The comparisons are those that a loader would make, in each library and in all.
  claim if succeeds {
    are_exact(distribution, result.today) and are_exact(distribution, result.suggested)
  }

  claim if succeeds {
    comparisons_of(result.today)
      == total_cost(libraries, sizes_of(result.today), distribution.programs)
  } by {
    if succeeds { picks_add_up(distribution, result.today) }
  }

  claim if succeeds {
    comparisons_of(result.suggested)
      == total_cost(libraries, sizes_of(result.suggested), distribution.programs)
  } by {
    if succeeds { picks_add_up(distribution, result.suggested) }
  }

  forecasts = forecast_all(distribution, startups)
  today = forecasts.map(forecast => forecast.today)
  prove every at, forecast in forecasts {
    least_bytes([forecast.today] + forecast.choices)
      == section_bytes(libraries[at].exports, libraries[at].least_sizes())
  }

  if total_comparisons(today) != startups.sum(startup => startup.cost.total()) {
    panic("the forecast for today's sizes should match the replay")
  }

  // The suggestion isn't replayed as well, since a tight budget can mean billions of comparisons.
  budget = limit else total_bytes(today)
  Advice { budget, today, suggested: choose(forecasts, budget) }
}

// There's one choice for each library, and its bytes are the length of the section that it gives.
spec fn are_measured(libraries: [Library], picks: [Choice]) -> Bool {
  picks.size == libraries.size and every at, pick in picks {
    pick.bytes == section_bytes(libraries[at].exports, pick.sizes)
  }
}

spec fn are_exact(distribution: Manifest, picks: [Choice]) -> Bool {
  picks.size == distribution.libraries.size and every at, pick in picks {
    pick.comparisons == library_cost(distribution.libraries, distribution.programs, at, pick.sizes)
  }
}

spec fn sizes_of(picks: [Choice]) -> List<Sizes> { picks.map(pick => pick.sizes) }

proof fn picks_add_up(distribution: Manifest, picks: [Choice]) {
  require are_exact(distribution, picks)
  claim comparisons_of(picks)
    == total_cost(distribution.libraries, sizes_of(picks), distribution.programs)

  total_by_library(distribution.libraries, sizes_of(picks), distribution.programs)
}

// Someone takes the advice for some or all of the libraries, and replays the lookups. They get just
// the bytes and the comparisons that they were promised, and every import binds as it did.
pub proof fn keeps_its_promise(
  distribution: Manifest,
  startups: [Startup],
  limit: Size?,
  taken: [Choice],
) {
  spec libraries = distribution.libraries

  require are_bound(libraries, distribution.programs, startups), taken.size == libraries.size

  claim if advise(distribution, startups, limit) returns advice
      and (every at, pick in taken { pick == advice.today[at] or pick == advice.suggested[at] })
      and replay.run(libraries, sizes_of(taken), distribution.programs) returns after {
    after.startups.sum(startup => startup.cost.exact_total()) == comparisons_of(taken)
      and (every at, section in after.sections {
        if section.encode() returns bytes { bytes.size == taken[at].bytes }
      })
      and every program, startup in startups {
        every at, lookup in startup.lookups {
          after.startups[program].lookups[at].place == lookup.place
        }
      }
  }

  if are_exact(distribution, taken) { picks_add_up(distribution, taken) }
}

// First come the changes that cost nothing, then those that add bytes, with the best bargain first,
// and last those that give up comparisons to pay for them.
pub fn Advice.changes(self) -> List<Change> {
  // Each library whose sizes differ is listed with the differences that they make, and no other is.
  claim every change in result { @is_true(change) }
  claim every library, new in @suggested {
    new.sizes == @today[library].sizes or any change in result { change.library == library }
  }

  claim result.all_distinct(change => change.library)

  var changes = List<Change>()
  for library, new in @suggested {
    current = @today[library]
    if new.sizes == current.sizes { continue }
    changes.push(Change {
      library,
      added: new.bytes - current.bytes,
      saved: current.comparisons - new.comparisons,
    })
  }

  changes.sorted_by(change => {
    if change.saved_per_byte() is some(rate) {
      (1, -rate)
    } else {
      (if change.saved < 0 { 2 } else { 0 }, F64(-change.saved))
    }
  })
}

pub spec fn Advice.is_true(self, change: Change) -> Bool {
  @today.get(change.library) is some(current)
    and @suggested.get(change.library) is some(new)
    and new.sizes != current.sizes
    and change.added == new.bytes - current.bytes
    and change.saved == current.comparisons - new.comparisons
}

pub fn Change.saved_per_byte(self) -> F64? {
  if @added > 0 { F64(@saved) / F64(@added) } else { none }
}
