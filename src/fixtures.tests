// Values that the tests of several modules start from. The slow model is in worlds.tests, which
// uses none of the real code.
import ./advice { Advice }
import ./forecast { Choice }
import ./manifest { Manifest }
import ./parser
import ./replay { Replay, Startup }
import ./section { Section }
import ./sizes { Sizes }

pub data Replayed { distribution: Manifest, sections: List<Section>, startups: List<Startup> }

// Reads a manifest, and replays its lookups at today's sizes.
pub fn replayed(text: Str) -> Replayed {
  distribution = parser.parse(text)
  Replay { sections, startups } =
    replay.run(distribution.libraries, distribution.sizes(), distribution.programs)
  Replayed { distribution, sections, startups }
}

// Each pair is the bytes that one library's change adds, and the comparisons that it saves. The
// budget is `room` bytes above today's.
pub fn advising(pairs: [(Int, Int)], room: Int) -> Advice {
  today = Choice { sizes: Sizes { words_log2: 0, buckets: 1 }, bytes: 1000, comparisons: 1000 }
  Advice {
    budget: 1000 * pairs.size + room,
    today: List.filled(pairs.size, today),
    suggested: pairs.map(((added, saved)) => Choice {
      sizes: Sizes { words_log2: 1, buckets: 1 },
      bytes: 1000 + added,
      comparisons: 1000 - saved,
    }),
  }
}
