import random
import ./fixtures { advising }

// The libraries whose changes stay.
fn staying(pairs: [(Int, Int)], room: Int, min_saving: MinSaving) -> List<Int> {
  without_small_changes(advising(pairs, room), min_saving)
    .changes()
    .map(change => Int(change.library))
    .sorted()
}

test "a change stays if it saves the least that's asked for, or more" {
  pairs = [(8, 10), (8, 9), (-8, 0), (-8, -1), (0, 11)]
  expect staying(pairs, 16, 0) == [0, 1, 2, 4]
  expect staying(pairs, 16, 1) == [0, 1, 4]
  expect staying(pairs, 16, 10) == [0, 4]
  expect staying(pairs, 16, 11) == [4]
  expect staying(pairs, 16, Int.max_value()) == []
  expect staying([], 0, 1) == []
}

test "small changes stay to pay for a large one, and the last is the one that saves the most" {
  pairs = [(40, 50), (-8, 0), (-32, 0), (-16, 2), (12, 3)]
  expect staying(pairs, 40, 10) == [0]
  expect staying(pairs, 39, 10) == [0, 3]
  expect staying(pairs, 24, 10) == [0, 3]
  expect staying(pairs, 23, 10) == [0, 2]
  expect staying(pairs, 8, 10) == [0, 2]
  expect staying(pairs, 7, 10) == [0, 2, 3]
}

test "a budget below today's bytes is met, though no change is large" {
  expect staying([(-8, 0), (-32, 0), (8, 5)], -32, 10) == [1]
  expect staying([(-8, -3), (-32, -4)], -40, 0) == [0, 1]
}

test "a change that loses comparisons stays only if it spares a rebuild" {
  pairs = [(40, 50), (-8, 0), (-40, -20), (-32, -1)]
  expect staying(pairs, 32, 10) == [0, 1]
  expect staying(pairs, 8, 10) == [0, 3]
  expect staying(pairs, 0, 10) == [0, 2]
}

test "ties go by the other figure, and then by the report's order" {
  expect staying([(-8, 1), (-16, 1), (-16, 1), (-32, 0)], -4, 10) == [1]
  expect staying([(-16, 0), (-16, 1), (-16, 1), (-4, 2)], -20, 10) == [1, 3]
}

test "a large change goes if paying for it would leave too little saved" {
  expect staying([(8, 20), (-40, -10), (8, 8), (8, 9)], 0, 10) == [0, 1]
  expect staying([(8, 20), (-40, -11), (8, 8), (8, 9)], 0, 10) == []
  expect staying([(8, 10), (-40, -10), (8, 8), (8, 9)], 0, 10) == []
  expect staying([(8, 10), (-40, -11), (8, 8), (8, 9)], 0, 10) == []
  expect staying([(8, 10), (-40, -20), (8, 8), (8, 9)], 0, 10) == []

  // Those that add no bytes stay, and no others, even if there's room for them.
  expect staying([(0, 10), (-4, 10), (4, 10), (8, 10), (-40, -31)], 4, 10) == [0, 1]

  // None goes if today's sizes don't fit.
  expect staying([(8, 10), (-40, -20), (8, 8), (8, 9)], -1, 10) == [0, 1]
}

test "small changes that only need each other are all left out" {
  expect staying([(8, 5), (-8, -5)], 0, 6) == []
}

fn keeps_the_rules(pairs: [(Int, Int)], libraries: [Int], room: Int) -> Bool {
  libraries.sum(at => pairs[at].0) <= room and (room < 0 or libraries.sum(at => pairs[at].1) >= 0)
}

test "at every budget, a small change stays only if the budget needs it" (seed: u64) {
  var rng = random.new(seed)
  pairs = List.filled_by(7, _ => (rng.below(17) - 8, rng.below(21) - 10))
  all = List.filled_by(pairs.size, at => Int(at))
  min_saving = rng.below(12)
  large = all.filter(at => pairs[at].1 >= min_saving)
  for room in -56..=56 {
    // These are the budgets for which the whole list could have been suggested.
    if not keeps_the_rules(pairs, all, room) { continue }
    stay = staying(pairs, room, min_saving)
    expect keeps_the_rules(pairs, stay, room)
    if keeps_the_rules(pairs, large, room) { expect stay == large }
    expect large.all(at => stay.has(at))
      or room >= 0 and stay == large.filter(at => pairs[at].0 <= 0)
    for at in stay {
      expect large.has(at) or stay.sum(other => pairs[other].0) - pairs[at].0 > room
    }
  }
}

// The numbers are close together, so that changes often tie or cancel each other out.
fn close_pairs(seed: u64) -> List<(Int, Int)> {
  var rng = random.new(seed)
  List.filled_by(2 + rng.below(5), _ => (rng.below(7) - 4, rng.below(7) - 2))
}

test "if today's sizes fit, the list is empty or saves the least that's asked for" (seed: u64) {
  pairs = close_pairs(seed)
  all = List.filled_by(pairs.size, at => Int(at))
  for min_saving in 0..=5 {
    for room in 0..=4 {
      if not keeps_the_rules(pairs, all, room) { continue }
      stay = staying(pairs, room, min_saving)
      expect stay.is_empty() or stay.sum(at => pairs[at].1) >= min_saving
    }
  }
}

test "no shorter list with the same large changes fits the budget" (seed: u64) {
  pairs = close_pairs(seed)
  all = List.filled_by(pairs.size, at => Int(at))
  subsets = List.filled_by(1 << pairs.size, bits => all.filter(at => (bits >> at) & 1 == 1))
  for min_saving in 0..=5 {
    for room in pairs.sum(pair => pair.0)..=4 {
      stay = staying(pairs, room, min_saving)
      large = stay.filter(at => pairs[at].1 >= min_saving)
      for other in subsets {
        if other.size < stay.size and large.all(at => other.has(at)) {
          expect other.sum(at => pairs[at].0) > room
            or other.any(at => pairs[at].1 >= min_saving and not large.has(at))
        }
      }
    }
  }
}

// A slow model, which looks through all the small changes each time that it puts one back.
fn model_staying(pairs: [(Int, Int)], room: Int, min_saving: Int) -> List<Int> {
  rows = advising(pairs, room).changes()
  var listed = rows.filter(row => row.saved >= min_saving)
  while listed.sum(row => row.added) > room {
    left = rows.filter(row => row.added < 0 and not listed.has(row))
    enough = left.filter(row => listed.sum(each => each.added) + row.added <= room)
    listed.push(
      if enough.is_empty() {
        left.sorted_by(row => (row.added, -row.saved))[0]
      } else {
        enough.sorted_by(row => (-row.saved, row.added))[0]
      }
    )
  }

  if room >= 0 and listed.sum(row => row.saved) < min_saving {
    listed = rows.filter(row => row.saved >= min_saving and row.added <= 0)
  }

  listed.map(row => Int(row.library)).sorted()
}

test "the changes that stay match the model" (seed: u64) {
  pairs = close_pairs(seed)
  for min_saving in 0..=5 {
    for room in pairs.sum(pair => pair.0)..=4 {
      expect staying(pairs, room, min_saving) == model_staying(pairs, room, min_saving)
    }
  }
}
