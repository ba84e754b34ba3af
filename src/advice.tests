import ./fixtures { Replayed, advising, replayed }
import ./worlds { Extra, ModelSizes, Sample, World }

fn advice_for(world: World, limit: Size?) -> Advice {
  text = world.manifest()
  Replayed { distribution, startups, .. } = replayed(text)
  advise(distribution, startups, limit)
}

test "the model gets what's promised from the suggested sizes" (sample: Sample, extra: Extra?) {
  world = sample.each_world()
  budget = world.budget(extra)
  if budget.is_too_small {
    expect advice_for(world, budget.limit) fails BudgetTooSmall(refusal)
      and refusal.least == world.least_bytes()
    return
  }

  advice = advice_for(world, budget.limit)
  var after = copy world
  for at, choice in advice.suggested {
    after.libraries[at].sizes = ModelSizes {
      words_log2: choice.sizes.words_log2,
      buckets: choice.sizes.buckets,
    }
  }

  expect advice.budget == budget.bytes and after.bytes() <= budget.bytes
  expect total_bytes(advice.today) == world.bytes()
  expect total_bytes(advice.suggested) == after.bytes()
  expect advice.changes().sum(change => change.added) == after.bytes() - world.bytes()

  saved = world.comparisons() - after.comparisons()
  expect advice.changes().sum(change => change.saved) == saved
  if world.bytes() <= budget.bytes { expect saved >= 0 }
}

test "free changes are listed first, then bargains by their rate, and last those that cost comparisons" {
  // Each pair is the bytes added and the comparisons saved.
  pairs = [(-8, -5), (40, 20), (0, 3), (8, 16), (-8, -1), (-8, 0), (-16, 7)]
  changes = advising(pairs, 0).changes()
  expect changes.map(change => change.library) == [6, 2, 5, 3, 1, 4, 0]
  expect changes.map(change => change.saved_per_byte()) == [none, none, none, 2.0, 0.5, none, none]
}
