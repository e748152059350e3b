// Picks as few items as it can, so that each of several lists has one that's picked. That's
// NP-hard, so this is a branch-and-bound search that settles for its best answer after a while.

// The items that would each satisfy one requirement.
pub type Need = List<Size>

// `is_smallest` is false if the search ran out of effort before it could rule out a smaller answer.
pub data Choice { items: List<Size>, is_smallest: Bool }

// How many items the search may look at. That keeps the page's worst pause to a part of a second.
pub const usual_effort = 2_000_000

type Search { best: List<Size>?, effort_left: Int, is_complete: Bool = true }

pub fn smallest(needs: [Need], effort: Int = usual_effort) -> Choice {
  require every need in needs { not need.is_empty() }

  var search = Search { best: none, effort_left: effort }
  search.explore(without_implied(needs), [])
  Choice {
    items: search.best else panic("the first branch is always followed to its end"),
    is_smallest: search.is_complete,
  }
}

// A need is met for free if it has all the items of another.
fn without_implied(needs: [Need]) -> List<Need> {
  var kept = List<Need>()
  for need in needs.sorted_by(it => it.size) {
    items = Set.of(need)
    if not kept.any(other => other.all(item => items.has(item))) { kept.push(need) }
  }

  kept
}

// Needs that have nothing in common take an item each.
fn fewest_possible(needs: [Need]) -> Int {
  var used = Set<Size>(), count = 0
  for need in needs {
    if need.any(item => used.has(item)) { continue }
    used.extend(need)
    count += 1
  }

  count
}

fn Search.explore(edit self, take unmet: List<Need>, picked: [Size]) {
  @effort_left -= unmet.sum(need => need.size)
  if @best is some(best) and picked.size + fewest_possible(unmet) >= best.size { return }
  unmet.sort_by(need => need.size)
  tightest = unmet.first() else {
    @best = copy picked
    return
  }

  for item in tightest.sorted_by(it => -unmet.count(need => need.has(it))) {
    if @best is not none and @effort_left < 0 {
      @is_complete = false
      return
    }

    @explore(unmet.filter(need => not need.has(item)), picked + [item])

    // Every answer with this item has now been tried.
    for edit need in unmet { need.retain(other => other != item) }
    if unmet.any(need => need.is_empty()) { return }
  }
}
