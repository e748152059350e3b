// Phrases that several screens share.
import ./catches { Catch }
import ./group { Group }
import ./problem { Problem }
import ./run { Run }
import ./scoring { Score }
import ./test_case { TestCase }
import ./times { Time, limit_text, time_text }

// Joins names as a sentence would. A long list ends with how many more there are.
pub fn listed(names: [Text], most: Size = 4) -> Text {
  if names.size > most + 1 {
    return "{names[..most].join(", ")} and {names.size - most} more"
  }

  last = names.last() else return ""
  if names.size == 1 { last } else { "{names[..names.size - 1].join(", ")} and {last}" }
}

// Groups are known by their numbers, as they are in a problem's statement.
pub fn groups_text(positions: [Size]) -> Text {
  numbers = listed(positions.map(at => "{at + 1}"), most: positions.size)
  if positions.size == 1 { "group {numbers}" } else { "groups {numbers}" }
}

pub fn limits_text(problem: Problem, group: Group, separator: Str = ", ") -> Text {
  limits = problem.dimensions.filter_map(
    dimension => group.limits.get(dimension.id)
      .map(limit => "{dimension.name} ≤ {limit.with_commas()}")
  )
  if limits.is_empty() { "any size" } else { limits.join(separator) }
}

pub fn sizes_text(problem: Problem, test: TestCase) -> Text {
  problem.dimensions
    .map(
      dimension => "{dimension.name} = {test.input.sizes.get(dimension.id)?.with_commas() else "?"}"
    )
    .join(", ")
}

pub fn score_text(score: Score) -> Text {
  if score.is_decided() { "{score.least}" } else { "{score.least}–{score.most}" }
}

// What was recorded, and what it counts as if that's different.
pub fn run_text(run: Run, time_limit: Time?) -> Text {
  recorded = match run.timing {
    some(:took(time)) => "{run.verdict.code} at {time_text(time)}"
    some(:under(limit)) => "{run.verdict.code} with no time, under a limit of {limit_text(limit)}"
    none => "{run.verdict.code} with no time"
  }

  counted = run.counts_as(time_limit)
  if counted != run.verdict and time_limit is some(limit) {
    "{recorded}. It counts as {counted?.code else "missing"} at {limit_text(limit)}."
  } else {
    "{recorded}."
  }
}

// A phrase for each solution among some catches, such as "Greedy in groups 1 and 2".
pub fn catches_text(problem: Problem, catches: [Catch]) -> List<Text> {
  problem.solutions.filter_map(solution => {
    own = catches.filter(it => it.solution == solution.id)
    if own.is_empty() { return none }
    positions: List<Size> =
      own.filter_map(it => problem.groups.find_where(group => group.id == it.group))
    if positions.is_empty() { solution.name } else { "{solution.name} in {groups_text(positions)}" }
  })
}

// Those phrases for the catches that only one test makes. The `possible` ones are in groups that it
// may join.
pub data SoleCatches { certain: List<Text>, possible: List<Text> }

pub fn sole_catches_text(problem: Problem, at: Size) -> SoleCatches {
  sole = problem.sole_catches(at)
  may_join = problem.groups.filter(group => group.awaits_size_of(problem.tests[at]))
  possible = sole.filter(it => may_join.any(group => group.id == it.group))
  SoleCatches {
    certain: catches_text(problem, sole.filter(it => not possible.has(it))),
    possible: catches_text(problem, possible),
  }
}

// Whether a test makes a catch, or with `once_sized`, may do when its sizes are filled in.
fn makes(problem: Problem, test: TestCase, lost: Catch, once_sized: Bool) -> Bool {
  if not test.catches(lost.solution, problem.time_limit) { return false }
  group = problem.groups.first_where(it => it.id == lost.group) else return true
  if once_sized { group.may_hold(test) } else { group.holds(test) }
}

// Says what would be `lost` with the `leaving` tests, and names just those of them that it's down
// to.
pub fn loss_warning(problem: Problem, leaving: [TestCase], lost: [Catch]) -> Text {
  certain = lost.filter(it => leaving.any(test => makes(problem, test, it, false)))
  var sentences = List<Text>()
  for (catches, once_sized) in [(certain, false), (lost.filter(it => not certain.has(it)), true)] {
    if catches.is_empty() { continue }
    makers = leaving.filter(test => catches.any(it => makes(problem, test, it, once_sized)))
    (who, what) = (listed(makers.map(test => test.name)), catches_text(problem, catches).join("; "))
    sentences.push(
      if not once_sized {
        "No test but {who} catches {what}."
      } else if makers.size == 1 {
        "{who} may be the only test to catch {what}, once its sizes are filled in."
      } else {
        "{who} may be the only tests to catch {what}, once their sizes are filled in."
      }
    )
  }

  sentences.join(" ")
}

expect listed([]) == "" and listed(["a"]) == "a" and listed(["a", "b", "c"]) == "a, b and c"
expect listed(["a", "b", "c", "d"], most: 2) == "a, b and 2 more"
expect groups_text([1]) == "group 2" and groups_text([0, 3]) == "groups 1 and 4"
