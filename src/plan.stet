// Shares a byte budget among the libraries, by picking one choice of sizes for each.
import ./forecast { Choice, Forecast }

// Even the smallest sizes take `least` bytes.
pub data BudgetTooSmall { least: Int }

pub fn total_bytes(picks: [Choice]) -> Int { picks.sum(pick => Int(pick.bytes)) }

pub fn total_comparisons(picks: [Choice]) -> Int { picks.sum(pick => Int(pick.comparisons)) }

// Starts from the smallest sizes, and keeps making the change that saves the most comparisons for
// each byte that it adds, until no change that saves any would fit.
pub fn choose(forecasts: [Forecast], budget: Size) -> List<Choice> fails BudgetTooSmall {
  menus = forecasts.map(forecast => worthwhile(forecast))
  smallest = menus.map(menu => menu[0])
  if total_bytes(smallest) > budget { fail BudgetTooSmall { least: total_bytes(smallest) } }
  fresh = spend(menus, smallest, budget)

  // Small changes can use up the room for a larger and better one. So that this never leaves things
  // worse than they are, also try starting from today's sizes, trimmed of the bytes that buy
  // nothing.
  if total_bytes(forecasts.map(forecast => forecast.today)) > budget { return fresh }
  trimmed = List.filled_by(menus.size, at => best_within(menus[at], forecasts[at].today))
  improved = spend(menus, trimmed, budget)
  if rank(fresh) < rank(improved) { fresh } else { improved }
}

fn rank(picks: [Choice]) -> (Int, Int) { (total_comparisons(picks), total_bytes(picks)) }

// Returns the choices that beat every smaller one, smallest first. Today's sizes win a tie.
fn worthwhile(forecast: Forecast) -> List<Choice> {
  var all = [forecast.today] + forecast.choices
  all.sort_by(choice => (choice.bytes, choice.comparisons))

  var menu: List<Choice> = [all[0]]
  for choice in all {
    if choice.comparisons < menu[menu.size - 1].comparisons { menu.push(choice) }
  }

  menu
}

// Returns the choice with the fewest comparisons that's no larger than today's.
fn best_within(menu: [Choice], today: Choice) -> Choice {
  menu.last_where(choice => choice.bytes <= today.bytes and choice.comparisons <= today.comparisons)
    else today
}

// A change to one library, which adds some bytes and saves some comparisons.
data Upgrade { library: Size, to: Choice, added: Size, saved: Size }

// Of two that save at the same rate, the one that adds fewer bytes is the more likely to fit.
fn Upgrade.beats(self, other: Upgrade) -> Bool {
  (ours, theirs) = (i128(@saved) * other.added, i128(other.saved) * @added)
  if ours != theirs { ours > theirs } else { (@added, @library) < (other.added, other.library) }
}

fn spend(menus: [List<Choice>], start: [Choice], budget: Size) -> List<Choice> {
  require menus.size == start.size

  var picks = copy start, spare = budget - total_bytes(start), queue = Heap<Upgrade>()
  for library, menu in menus {
    if best_upgrade(library, menu, picks[library], spare) is some(upgrade) {
      queue.push(upgrade, (a, b) => a.beats(b))
    }
  }

  while queue.pop((a, b) => a.beats(b)) is some(queued) {
    // What was queued may no longer fit. Then the library's next best has to wait its own turn.
    library = queued.library
    upgrade = best_upgrade(library, menus[library], picks[library], spare) else continue
    if upgrade == queued {
      picks[library] = upgrade.to
      spare -= upgrade.added
    }

    if best_upgrade(library, menus[library], picks[library], spare) is some(next) {
      queue.push(next, (a, b) => a.beats(b))
    }
  }

  picks
}

fn best_upgrade(library: Size, menu: [Choice], from: Choice, spare: Int) -> Upgrade? {
  var best: Upgrade? = none
  for to in menu {
    (added, saved) = (to.bytes - from.bytes, from.comparisons - to.comparisons)
    if not (0 < added <= spare and saved > 0) { continue }
    upgrade = Upgrade { library, to, added, saved }
    if best is none or best is some(other) and upgrade.beats(other) { best = upgrade }
  }

  best
}
