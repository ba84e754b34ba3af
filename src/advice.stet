// Suggests sizes for every library.
import ./forecast { Choice, forecast_all }
import ./manifest { Manifest }
import ./plan { BudgetTooSmall, bytes_of, choose, comparisons_of, total_bytes, total_comparisons }
import ./replay { Startup }

// Each list has one choice for each library.
pub data Advice { budget: Int, today: List<Choice>, suggested: List<Choice> }

// A library whose sizes should change. If it shrinks, `added` is negative, and `saved` may be too.
pub data Change { library: Size, added: Int, saved: Int }

// With no budget, the sections may take as many bytes as they do today.
pub fn advise(distribution: Manifest, startups: [Startup], limit: Size?) -> Advice
    fails BudgetTooSmall {
  claim if succeeds {
    bytes_of(result.suggested) <= (limit else bytes_of(result.today))
  }

  claim if succeeds and bytes_of(result.today) <= result.budget {
    comparisons_of(result.suggested) <= comparisons_of(result.today)
  }

  forecasts = forecast_all(distribution, startups)
  today = forecasts.map(forecast => forecast.today)
  if total_comparisons(today) != startups.sum(startup => startup.cost.total()) {
    panic("the forecast for today's sizes should match the replay")
  }

  // The suggestion isn't replayed as well, since a tight budget can mean billions of comparisons.
  budget = limit else total_bytes(today)
  Advice { budget, today, suggested: choose(forecasts, budget) }
}

// First come the changes that cost nothing, then those that add bytes, with the best bargain first,
// and last those that give up comparisons to pay for them.
pub fn Advice.changes(self) -> List<Change> {
  var changes = List<Change>()
  for library, new in @suggested {
    current = @today[library]
    if new.sizes == current.sizes { continue }
    changes.push(Change {
      library,
      added: new.bytes - current.bytes,
      saved: current.comparisons - new.comparisons,
    })
  }

  changes.sorted_by(change => {
    if change.saved_per_byte() is some(rate) {
      (1, -rate)
    } else {
      (if change.saved < 0 { 2 } else { 0 }, F64(-change.saved))
    }
  })
}

pub fn Change.saved_per_byte(self) -> F64? {
  if @added > 0 { F64(@saved) / F64(@added) } else { none }
}
