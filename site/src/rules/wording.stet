// Phrases that several screens share.
import ./catches { Grounds, Loss, makes_catch }
import ./group { Group }
import ./positions { positions_where }
import ./problem { Problem }
import ./run { Run }
import ./scoring { Score }
import ./test_case { TestCase }
import ./times { Time, limit_text, time_text }

// Joins names as a sentence would. A long list ends with how many more there are.
pub fn listed(names: [Text], most: Size = 4) -> Text {
  if names.size > most + 1 {
    return "{names[..most].join(", ")} and {names.size - most} more"
  }

  last = names.last() else return ""
  if names.size == 1 { last } else { "{names[..names.size - 1].join(", ")} and {last}" }
}

// Groups are known by their numbers, as they are in a problem's statement.
pub fn groups_text(positions: [Size]) -> Text {
  numbers = listed(positions.map(at => "{at + 1}"), most: positions.size)
  if positions.size == 1 { "group {numbers}" } else { "groups {numbers}" }
}

pub fn limits_text(problem: Problem, group: Group, separator: Str = ", ") -> Text {
  limits = problem.dimensions.filter_map(
    dimension => group.limits.get(dimension.id)
      .map(limit => "{dimension.name} ≤ {limit.with_commas()}")
  )
  if limits.is_empty() { "any size" } else { limits.join(separator) }
}

pub fn sizes_text(problem: Problem, test: TestCase) -> Text {
  problem.dimensions
    .map(
      dimension => "{dimension.name} = {test.input.sizes.get(dimension.id)?.with_commas() else "?"}"
    )
    .join(", ")
}

pub fn score_text(score: Score) -> Text {
  if score.is_decided() { "{score.least}" } else { "{score.least}–{score.most}" }
}

// What was recorded, and what it counts as if that's different.
pub fn run_text(run: Run, time_limit: Time?) -> Text {
  recorded = match run.timing {
    some(:took(time)) => "{run.verdict.code} at {time_text(time)}"
    some(:under(limit)) => "{run.verdict.code} with no time, under a limit of {limit_text(limit)}"
    none => "{run.verdict.code} with no time"
  }

  counted = run.counts_as(time_limit)
  if counted != run.verdict and time_limit is some(limit) {
    "{recorded}. It counts as {counted?.code else "missing"} at {limit_text(limit)}."
  } else {
    "{recorded}."
  }
}

// Names each solution among some losses, as in "Greedy in groups 1 and 2; Slow in group 3". It's
// none if there are no losses.
pub fn losses_text(problem: Problem, losses: [Loss]) -> Text? {
  phrases = problem.solutions.filter_map(solution => {
    own = losses.filter(it => it.what.solution == solution.id)
    if own.is_empty() { return none }
    positions = positions_where(problem.groups, group => own.any(it => it.what.group == group.id))
    if positions.is_empty() { solution.name } else { "{solution.name} in {groups_text(positions)}" }
  })

  if phrases.is_empty() { none } else { phrases.join("; ") }
}

// The same, for just the losses that are on these grounds.
pub fn losses_text_on(grounds: Grounds, problem: Problem, losses: [Loss]) -> Text? {
  losses_text(problem, losses.filter(it => it.grounds == grounds))
}

table loss_sentence(grounds: Grounds, is_one_test: Bool, who: Str, what: Str) -> Text {
  :certain       | _     | _ | _ => "No test but {who} catches {what}."
  :once_sized    | true  | _ | _ => "{who} may be the only test to catch {what}, once its sizes are filled in."
  :once_sized    | false | _ | _ => "{who} may be the only tests to catch {what}, once their sizes are filled in."
  :uncounted_tle | true  | _ | _ => "The TLE on {who} counts as missing at this limit, but may be the only catch of {what}."
  :uncounted_tle | false | _ | _ => "The TLEs on {who} count as missing at this limit, but may be the only catch of {what}."
}

fn is_down_to(loss: Loss, test: TestCase, problem: Problem) -> Bool {
  group: read Group? = problem.groups.first_where(it => it.id == loss.what.group)
  makes_catch(test, loss.what.solution, group, loss.grounds, problem.time_limit)
}

// Says what would be lost with the `leaving` tests, and names just those of them that it's down to.
pub fn loss_warning(problem: Problem, leaving: [TestCase], losses: [Loss]) -> Text {
  var sentences = List<Text>()
  for grounds in Grounds.all {
    told = losses.filter(it => it.grounds == grounds)
    what = losses_text(problem, told) else continue
    makers = leaving.filter(test => told.any(loss => is_down_to(loss, test, problem)))
    who = listed(makers.map(test => test.name))
    sentences.push(loss_sentence(grounds, makers.size == 1, who, what))
  }

  sentences.join(" ")
}

expect listed([]) == "" and listed(["a"]) == "a" and listed(["a", "b", "c"]) == "a, b and c"
expect listed(["a", "b", "c", "d"], most: 2) == "a, b and 2 more"
expect groups_text([1]) == "group 2" and groups_text([0, 3]) == "groups 1 and 4"
