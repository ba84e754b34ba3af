import ./manifest
import ./replay
import ./sizes { Sizes }
import ./worlds { ModelSizes, World }

type Extra = Int where -8 <= it <= 300

fn advice_for(world: World, limit: Size?) -> Advice {
  text = world.manifest()
  distribution = manifest.parse(text)
  today = replay.run(distribution.libraries, distribution.sizes(), distribution.programs)
  advise(distribution, today.startups, limit)
}

// A section has a 16-byte header, 8 bytes for each word, and 4 for each bucket and each export.
fn model_bytes(world: World) -> Int {
  world.libraries.sum(library => {
    16 + (8 << library.sizes.order) + 4 * library.sizes.buckets + 4 * Set.of(library.exports).size
  })
}

fn model_comparisons(world: World) -> Int {
  world.programs.sum(program => world.lookups(program).sum(lookup => lookup.comparisons()))
}

fn resized(take world: World, sizes: [Sizes]) -> World {
  for at, each in sizes {
    world.libraries[at].sizes = ModelSizes { order: each.order, buckets: each.buckets }
  }

  world
}

test "the model gets what's promised from the suggested sizes" (world: World, extra: Extra?) {
  least = model_bytes(resized(world, [Sizes { order: 0, buckets: 1 }; 4]))
  limit: Size? = extra.map(bytes => Size(least + bytes))
  budget = limit else model_bytes(world)
  if budget < least {
    expect advice_for(world, limit) fails BudgetTooSmall(refusal) and refusal.least == least
    return
  }

  advice = advice_for(world, limit)
  after = resized(world, advice.suggested.map(choice => choice.sizes))
  expect advice.budget == budget and model_bytes(after) <= budget
  expect total_bytes(advice.today) == model_bytes(world)
  expect total_bytes(advice.suggested) == model_bytes(after)
  expect advice.changes().sum(change => change.added) == model_bytes(after) - model_bytes(world)

  saved = model_comparisons(world) - model_comparisons(after)
  expect advice.changes().sum(change => change.saved) == saved
  if model_bytes(world) <= budget { expect saved >= 0 }
}
