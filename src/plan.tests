import ./sizes { Sizes }

type Small = Int where 0 <= it <= 40
type SmallBudget = Int where 0 <= it <= 130
type Offers = List<(Small, Small)> where 1 <= it.size <= 5

// Each offer is bytes and then comparisons, and the first is today's. Its position is its sizes.
fn offering(offers: [(Small, Small)]) -> Forecast {
  choices = List.filled_by(offers.size, at => {
    Choice {
      sizes: Sizes { order: 0, buckets: at + 1 },
      bytes: offers[at].0,
      comparisons: offers[at].1,
    }
  })

  Forecast { today: choices[0], choices }
}

fn chosen(forecasts: [Forecast], budget: Size) -> List<Int> {
  choose(forecasts, budget).map(pick => pick.sizes.buckets - 1)
}

test "bytes go where each saves the most, and not where the most is saved" {
  forecasts = [
    offering([(1, 40), (11, 20)]),
    offering([(1, 15), (6, 0)]),
    offering([(1, 14), (6, 0)]),
  ]
  expect chosen(forecasts, 2) fails BudgetTooSmall { least: 3 }
  expect chosen(forecasts, 3) == [0, 0, 0]
  expect chosen(forecasts, 8) == [0, 1, 0]
  expect chosen(forecasts, 13) == [0, 1, 1]
  expect chosen(forecasts, 22) == [0, 1, 1]
  expect chosen(forecasts, 23) == [1, 1, 1]
}

test "when the best change doesn't fit, a smaller one is made" {
  forecasts = [offering([(1, 40), (3, 39), (11, 0)]), offering([(1, 30), (6, 0)])]
  expect chosen(forecasts, 12) == [1, 1]
}

test "today's sizes stay if a small change would crowd out their large one" {
  forecasts = [offering([(11, 0), (1, 20)]), offering([(1, 3), (2, 0)])]
  expect chosen(forecasts, 12) == [0, 0]
}

test "bytes that save nothing aren't spent, and a tie changes nothing" {
  expect chosen([offering([(9, 5), (4, 5), (20, 5)])], 100) == [1]
  expect chosen([offering([(4, 5), (4, 5)])], 100) == [0]
  expect chosen([], 0) == []
}

test "a plan stands up against every combination" (offers: [Offers; 3], budget: SmallBudget) {
  forecasts = offers.map(each => offering(each))
  var fewest: Int? = none
  for a in offers[0] {
    for b in offers[1] {
      for c in offers[2] {
        if a.0 + b.0 + c.0 <= budget { fewest = min(fewest else 1000, a.1 + b.1 + c.1) }
      }
    }
  }

  best = fewest else {
    expect choose(forecasts, budget) fails BudgetTooSmall { .. }
    return
  }

  picks = choose(forecasts, budget)
  spare = budget - total_bytes(picks)
  expect spare >= 0
  if offers.sum(each => Int(each[0].0)) <= budget {
    expect total_comparisons(picks) <= offers.sum(each => Int(each[0].1))
  }

  var largest_saving = 0
  for at, pick in picks {
    choices = forecasts[at].choices
    expect choices.has(pick)

    // No one library could do better with the bytes that are left.
    expect not choices.any(
      other => other.bytes <= pick.bytes + spare and other.comparisons < pick.comparisons
    )
    for a in choices {
      for b in choices {
        largest_saving = max(largest_saving, a.comparisons - b.comparisons)
      }
    }
  }

  expect best <= total_comparisons(picks) <= best + largest_saving
}
