import random
import ./sizes { Sizes }

type Small = Int where 0 <= it <= 40
type SmallBudget = Int where 0 <= it <= 130
type Offers = List<(Small, Small)> where 1 <= it.size <= 5

// Each offer is bytes and then comparisons, and the first is today's. Its position is its sizes.
fn offering(offers: [(Small, Small)]) -> Forecast {
  choices = List.filled_by(offers.size, at => {
    Choice {
      sizes: Sizes { words_log2: 0, buckets: at + 1 },
      bytes: offers[at].0,
      comparisons: offers[at].1,
    }
  })

  Forecast { today: choices[0], choices }
}

fn chosen(forecasts: [Forecast], budget: Size) -> List<Int> {
  choose(forecasts, budget).map(pick => pick.sizes.buckets - 1)
}

test "bytes go where each saves the most, and not where the most is saved" {
  forecasts = [
    offering([(1, 40), (11, 20)]),
    offering([(1, 15), (6, 0)]),
    offering([(1, 14), (6, 0)]),
  ]
  expect chosen(forecasts, 2) fails BudgetTooSmall { least: 3 }
  expect chosen(forecasts, 3) == [0, 0, 0]
  expect chosen(forecasts, 8) == [0, 1, 0]
  expect chosen(forecasts, 13) == [0, 1, 1]
  expect chosen(forecasts, 22) == [0, 1, 1]
  expect chosen(forecasts, 23) == [1, 1, 1]
}

test "when the best change doesn't fit, a smaller one is made" {
  forecasts = [offering([(1, 40), (3, 39), (11, 0)]), offering([(1, 30), (6, 0)])]
  expect chosen(forecasts, 12) == [1, 1]
}

test "today's sizes stay if a small change would crowd out their large one" {
  forecasts = [offering([(11, 0), (1, 20)]), offering([(1, 3), (2, 0)])]
  expect chosen(forecasts, 12) == [0, 0]
}

test "bytes that save nothing aren't spent, and a tie changes nothing" {
  expect chosen([offering([(9, 5), (4, 5), (20, 5)])], 100) == [1]
  expect chosen([offering([(4, 5), (4, 5)])], 100) == [0]
  expect chosen([], 0) == []

  tied = offering([(4, 5), (4, 5)]).choices
  expect chosen([Forecast { today: tied[1], choices: tied }], 100) == [1]
}

test "a plan stands up against every combination" (offers: [Offers; 3], budget: SmallBudget) {
  forecasts = offers.map(each => offering(each))
  var fewest: Int? = none
  for a in offers[0] {
    for b in offers[1] {
      for c in offers[2] {
        if a.0 + b.0 + c.0 <= budget { fewest = min(fewest else 1000, a.1 + b.1 + c.1) }
      }
    }
  }

  best = fewest else {
    expect choose(forecasts, budget) fails BudgetTooSmall { .. }
    return
  }

  picks = choose(forecasts, budget)
  spare = budget - total_bytes(picks)
  expect spare >= 0
  if offers.sum(each => Int(each[0].0)) <= budget {
    expect total_comparisons(picks) <= offers.sum(each => Int(each[0].1))
  }

  var largest_saving = 0
  for at, pick in picks {
    choices = forecasts[at].choices
    expect choices.has(pick)

    // No one library could do better with the bytes that are left.
    expect not choices.any(
      other => other.bytes <= pick.bytes + spare and other.comparisons < pick.comparisons
    )
    for a in choices {
      for b in choices {
        largest_saving = max(largest_saving, a.comparisons - b.comparisons)
      }
    }
  }

  expect best <= total_comparisons(picks) <= best + largest_saving
}

// A slow model of the planner, which looks at every offer of every library before each change.
fn model_spend(
  offers: [List<(Small, Small)>],
  start: [(Small, Small)],
  budget: Int,
) -> List<(Small, Small)> {
  var picks = copy start
  loop {
    spare = budget - picks.sum(pick => Int(pick.0))

    // The best rate comes first, then the fewest bytes, and then the manifest's order.
    var changes = List<(F64, Int, Int, (Small, Small))>()
    for library, listed in offers {
      for offer in listed {
        (added, saved) = (offer.0 - picks[library].0, picks[library].1 - offer.1)
        if 0 < added <= spare and saved > 0 {
          changes.push((-F64(saved) / F64(added), added, library, offer))
        }
      }
    }

    (_, _, changed, to) = changes.min_by(change => (change.0, change.1, change.2)) else return picks
    picks[changed] = to
  }
}

fn model_totals(picks: [(Small, Small)]) -> (Int, Int) {
  (picks.sum(pick => Int(pick.1)), picks.sum(pick => Int(pick.0)))
}

// It spends from the smallest sizes, and from today's without their waste, and keeps the better.
fn model_plan(offers: [List<(Small, Small)>], budget: Int) -> List<(Small, Small)> {
  fresh = model_spend(offers, offers.map(listed => listed.sorted()[0]), budget)
  if offers.sum(listed => Int(listed[0].0)) > budget { return fresh }
  trimmed = offers.map(listed => {
    listed.filter(offer => offer.0 <= listed[0].0).sorted_by(offer => (offer.1, offer.0))[0]
  })

  improved = model_spend(offers, trimmed, budget)
  if model_totals(fresh) < model_totals(improved) { fresh } else { improved }
}

test "a plan matches the model at every budget" (seed: u64) {
  // Generated lists are mostly short, and libraries only compete if each has several offers.
  var rng = random.new(seed)
  offers = List.filled_by(
    4,
    _ => List<(Small, Small)>.filled_by(5, _ => (Small(rng.below(13)), Small(rng.below(13)))),
  )
  forecasts = offers.map(listed => offering(listed))
  for budget in offers.sum(listed => Int(listed.sorted()[0].0))..=48 {
    expect choose(forecasts, budget).map(pick => (Small(pick.bytes), Small(pick.comparisons)))
      == model_plan(offers, budget)
  }
}
