// Suggests sizes for every library.
import ./forecast { Choice, forecast_all }
import ./loader { section_bytes }
import ./manifest { Library, Manifest }
import ./sizes { Sizes }
import ./plan {
  BudgetTooSmall, bytes_of, choose, comparisons_of, least_bytes, total_bytes, total_comparisons,
}
import ./replay { Startup, are_bound }

// Each list has one choice for each library.
pub data Advice { budget: Int, today: List<Choice>, suggested: List<Choice> }

// A library whose sizes should change. If it shrinks, `added` is negative, and `saved` may be too.
pub data Change { library: Size, added: Int, saved: Int }

// With no budget, the sections may take as many bytes as they do today.
pub fn advise(distribution: Manifest, startups: [Startup], limit: Size?) -> Advice
    fails BudgetTooSmall {
  proved require are_bound(distribution.libraries, distribution.programs, startups)
  spec libraries = distribution.libraries
  spec today_bytes = libraries.sum(library => section_bytes(library.exports, library.sizes))
  spec least =
    libraries.sum(library => section_bytes(library.exports, Sizes { order: 0, buckets: 1 }))
  spec asked = limit else today_bytes

  // A budget is refused only if the smallest sizes don't fit, and so never if today's do.
  claim if asked < least {
    fails BudgetTooSmall(refusal) and refusal.least == least
  } else {
    succeeds
  }

  claim if today_bytes <= asked { succeeds }

  claim if succeeds {
    result.budget == asked and bytes_of(result.suggested) <= asked
  }

  claim if succeeds {
    are_measured(libraries, result.today) and are_measured(libraries, result.suggested)
  }

  claim if succeeds {
    every at, library in libraries { result.today[at].sizes == library.sizes }
  }

  claim if succeeds { bytes_of(result.today) == today_bytes }

  claim if succeeds and bytes_of(result.today) <= result.budget {
    comparisons_of(result.suggested) <= comparisons_of(result.today)
  }

  forecasts = forecast_all(distribution, startups)
  today = forecasts.map(forecast => forecast.today)
  prove every at, forecast in forecasts {
    least_bytes([forecast.today] + forecast.choices)
      == section_bytes(libraries[at].exports, Sizes { order: 0, buckets: 1 })
  }

  if total_comparisons(today) != startups.sum(startup => startup.cost.total()) {
    panic("the forecast for today's sizes should match the replay")
  }

  // The suggestion isn't replayed as well, since a tight budget can mean billions of comparisons.
  budget = limit else total_bytes(today)
  Advice { budget, today, suggested: choose(forecasts, budget) }
}

// There's one choice for each library, and its bytes are the length of the section that it gives.
spec fn are_measured(libraries: [Library], picks: [Choice]) -> Bool {
  picks.size == libraries.size and every at, pick in picks {
    pick.bytes == section_bytes(libraries[at].exports, pick.sizes)
  }
}

// First come the changes that cost nothing, then those that add bytes, with the best bargain first,
// and last those that give up comparisons to pay for them.
pub fn Advice.changes(self) -> List<Change> {
  var changes = List<Change>()
  for library, new in @suggested {
    current = @today[library]
    if new.sizes == current.sizes { continue }
    changes.push(Change {
      library,
      added: new.bytes - current.bytes,
      saved: current.comparisons - new.comparisons,
    })
  }

  changes.sorted_by(change => {
    if change.saved_per_byte() is some(rate) {
      (1, -rate)
    } else {
      (if change.saved < 0 { 2 } else { 0 }, F64(-change.saved))
    }
  })
}

pub fn Change.saved_per_byte(self) -> F64? {
  if @added > 0 { F64(@saved) / F64(@added) } else { none }
}
