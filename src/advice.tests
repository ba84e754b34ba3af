import ./manifest
import ./replay
import ./worlds { Extra, ModelSizes, World }

fn advice_for(world: World, limit: Size?) -> Advice {
  text = world.manifest()
  distribution = manifest.parse(text)
  today = replay.run(distribution.libraries, distribution.sizes(), distribution.programs)
  advise(distribution, today.startups, limit)
}

test "the model gets what's promised from the suggested sizes" (world: World, extra: Extra?) {
  least = world.least_bytes()
  limit: Size? = extra.map(bytes => Size(least + bytes))
  budget = limit else world.bytes()
  if budget < least {
    expect advice_for(world, limit) fails BudgetTooSmall(refusal) and refusal.least == least
    return
  }

  advice = advice_for(world, limit)
  var after = copy world
  for at, choice in advice.suggested {
    after.libraries[at].sizes = ModelSizes {
      order: choice.sizes.order,
      buckets: choice.sizes.buckets,
    }
  }

  expect advice.budget == budget and after.bytes() <= budget
  expect total_bytes(advice.today) == world.bytes()
  expect total_bytes(advice.suggested) == after.bytes()
  expect advice.changes().sum(change => change.added) == after.bytes() - world.bytes()

  saved = world.comparisons() - after.comparisons()
  expect advice.changes().sum(change => change.saved) == saved
  if world.bytes() <= budget { expect saved >= 0 }
}
