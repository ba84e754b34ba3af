// Shares a byte budget among the libraries, by picking one choice of sizes for each.
import ./forecast { Choice, Forecast }

// Even the smallest sizes take `least` bytes.
pub data BudgetTooSmall { least: Int }

pub fn total_bytes(picks: [Choice]) -> Int { picks.sum(pick => Int(pick.bytes)) }

pub fn total_comparisons(picks: [Choice]) -> Int { picks.sum(pick => Int(pick.comparisons)) }

// Starts from the smallest sizes, and keeps making the change that saves the most comparisons for
// each byte that it adds, until no change that saves any would fit.
pub fn choose(forecasts: [Forecast], budget: Size) -> List<Choice> fails BudgetTooSmall {
  claim if succeeds { bytes_of(result) <= budget }
  claim if succeeds {
    result.size == forecasts.size and every at, pick in result { forecasts[at].offers(pick) }
  }

  // If today's sizes fit, there's always a plan, and it's never worse than they are.
  claim if forecasts.sum(forecast => forecast.today.bytes) <= budget {
    succeeds and comparisons_of(result) <= forecasts.sum(forecast => forecast.today.comparisons)
  }

  // A budget is refused only if the smallest choices don't fit.
  spec least = forecasts.sum(forecast => least_bytes([forecast.today] + forecast.choices))
  claim if budget < least {
    fails BudgetTooSmall(refusal) and refusal.least == least
  } else {
    succeeds
  }

  menus = forecasts.map(forecast => worthwhile(forecast))
  smallest = menus.map(menu => menu[0])
  if total_bytes(smallest) > budget { fail BudgetTooSmall { least: total_bytes(smallest) } }
  fresh = spend(menus, smallest, budget)

  // Small changes can use up the room for a larger and better one. So that this never leaves things
  // worse than they are, also try starting from today's sizes, trimmed of the bytes that buy
  // nothing.
  today = forecasts.map(forecast => forecast.today)
  if total_bytes(today) > budget { return fresh }
  improved = spend(menus, trim(menus, today), budget)
  if rank(fresh) < rank(improved) { fresh } else { improved }
}

pub spec fn bytes_of(picks: [Choice]) -> Int { picks.sum(pick => Int(pick.bytes)) }

pub spec fn comparisons_of(picks: [Choice]) -> Int { picks.sum(pick => Int(pick.comparisons)) }

pub spec fn least_bytes(choices: [Choice]) -> Int {
  claim every choice in choices { result <= choice.bytes }
  claim choices.is_empty() or any choice in choices { result == choice.bytes }

  last = choices.last() else return 0
  if choices.size == 1 {
    last.bytes
  } else {
    min(least_bytes(choices[..choices.size - 1]), last.bytes)
  }
}

fn rank(picks: [Choice]) -> (Int, Int) { (total_comparisons(picks), total_bytes(picks)) }

// Returns the choices that beat every smaller one, smallest first. Today's sizes win a tie.
fn worthwhile(forecast: Forecast) -> List<Choice> {
  claim every choice in result { forecast.offers(choice) }
  claim result.size > 0 and result[0].bytes <= forecast.today.bytes
  claim result[0].bytes == least_bytes([forecast.today] + forecast.choices)

  var all = [forecast.today] + forecast.choices
  all.sort_by(choice => (choice.bytes, choice.comparisons))

  var menu: List<Choice> = [all[0]]
  for choice in all {
    if choice.comparisons < menu[menu.size - 1].comparisons { menu.push(choice) }
  }

  menu
}

// Gives each library the choice with the fewest comparisons that's no larger than today's.
fn trim(menus: [List<Choice>], today: [Choice]) -> List<Choice> {
  require menus.size == today.size
  claim bytes_of(result) <= bytes_of(today) and comparisons_of(result) <= comparisons_of(today)
  claim result.size == today.size
  claim every at, pick in result { pick == today[at] or menus[at].has(pick) }

  var picks = List<Choice>()
  for at, current in today {
    invariant bytes_of(picks) <= bytes_of(today[..at])
    invariant comparisons_of(picks) <= comparisons_of(today[..at])

    best = menus[at].last_where(choice => {
      choice.bytes <= current.bytes and choice.comparisons <= current.comparisons
    })

    picks.push(best else panic("a menu has today's sizes, or some that are as good"))
  }

  picks
}

// A change to one library, which adds some bytes and saves some comparisons.
data Upgrade { library: Size, to: Choice, added: Size, saved: Size }

// Of two that save at the same rate, the one that adds fewer bytes is the more likely to fit.
fn Upgrade.beats(self, other: Upgrade) -> Bool {
  (ours, theirs) = (i128(@saved) * other.added, i128(other.saved) * @added)
  if ours != theirs { ours > theirs } else { (@added, @library) < (other.added, other.library) }
}

fn spend(menus: [List<Choice>], start: [Choice], budget: Size) -> List<Choice> {
  require menus.size == start.size
  claim if bytes_of(start) <= budget { bytes_of(result) <= budget }
  claim comparisons_of(result) <= comparisons_of(start)
  claim result.size == start.size
  claim every at, pick in result { pick == start[at] or menus[at].has(pick) }

  var picks = copy start, spare = budget - total_bytes(start), queue = Heap<Upgrade>()
  for library, menu in menus {
    if best_upgrade(library, menu, picks[library], spare) is some(upgrade) {
      queue.push(upgrade, (a, b) => a.beats(b))
    }
  }

  while queue.pop((a, b) => a.beats(b)) is some(queued) {
    invariant spare == budget - bytes_of(picks) and (spare >= 0 or bytes_of(start) > budget)

    // What was queued may no longer fit. Then the library's next best has to wait its own turn.
    library = queued.library
    upgrade = best_upgrade(library, menus[library], picks[library], spare) else continue
    if upgrade == queued {
      picks[library] = upgrade.to
      spare -= upgrade.added
    }

    if best_upgrade(library, menus[library], picks[library], spare) is some(next) {
      queue.push(next, (a, b) => a.beats(b))
    }
  }

  picks
}

fn best_upgrade(library: Size, menu: [Choice], from: Choice, spare: Int) -> Upgrade? {
  claim if result is some(upgrade) {
    menu.has(upgrade.to)
      and upgrade.to.comparisons < from.comparisons
      and upgrade.added == upgrade.to.bytes - from.bytes
      and upgrade.added <= spare
  }

  var best: Upgrade? = none
  for to in menu {
    (added, saved) = (to.bytes - from.bytes, from.comparisons - to.comparisons)
    if not (0 < added <= spare and saved > 0) { continue }
    upgrade = Upgrade { library, to, added, saved }
    if best is none or best is some(other) and upgrade.beats(other) { best = upgrade }
  }

  best
}
