// The range of time limits, or what's in its way, in words.
import ./limit_range { End, LimitRange, always_fails, passes_from }
import ./positions { positions_where }
import ./problem { Problem }
import ./scoring { outcome }
import ./solution { Solution }
import ./test_case { TestCase }
import ./times { limit_text, max_time_limit, time_text }
import ./wording { groups_text, listed }

const cap = "a limit can't be over {limit_text(max_time_limit)}"

pub fn range_title(range: LimitRange) -> Text {
  if range.is_empty() { return "No limit is known to work" }
  least = time_text(range.lowest?.limit else 1)
  end = range.highest else return "Limits from {least} work, with no upper end"
  "Limits from {least} to {time_text(end.limit)} work"
}

// What sets each end of the range, or else all that's in its way.
pub fn range_reasons(problem: Problem, range: LimitRange) -> List<Text> {
  if range.is_empty() {
    return obstacles_text(problem, range) + clash_text(problem, range)
  }

  var reasons: List<Text> = [
    range.lowest.map(end => "The lower end is set by {setter(end)}.")
      else "No run needs more than 1 ms.",
    range.highest.map(end => "The upper end is set by {setter(end)}.")
      else "No slow solution needs the limit to stop it.",
  ]

  if range.highest is some(end) and end.limit > max_time_limit { reasons.push("But {cap}.") }
  reasons
}

fn setter(end: End) -> Text {
  named = "{end.solution.name} on {end.test.name}"
  if end.test.time_of(end.solution.id) is none {
    "{named}, which was run under that limit and has no time"
  } else {
    named
  }
}

fn clash_text(problem: Problem, range: LimitRange) -> List<Text> {
  low = range.lowest else return []
  need = if low.test.time_of(low.solution.id) is none {
    "{low.solution.name} is only known to pass {low.test.name} from {time_text(low.limit)}"
  } else {
    "{low.solution.name} on {low.test.name} needs {time_text(low.limit)}"
  }

  if range.highest is some(high) and high.limit < low.limit {
    (name, group, next) = (high.solution.name, groups_text([high.group]), high.limit + 1)
    if outcome(problem.tests, problem.groups[high.group], high.solution.id, next) == :passed {
      return ["{need}, but {name} passes {group} from {time_text(next)}."]
    }

    return [
      "{need}, but {name} is only known to fail {group} up to {time_text(high.limit)}, on {high.test.name}.",
    ]
  }

  if low.limit > max_time_limit { ["{need}, but {cap}."] } else { [] }
}

fn obstacles_text(problem: Problem, range: LimitRange) -> List<Text> {
  empty = positions_where(problem.groups, group => not problem.tests.any(test => group.holds(test)))
  var found = List<Text>()
  if not empty.is_empty() { found.push("There are no tests in {groups_text(empty)}.") }
  for solution in problem.solutions {
    blocked =
      range.obstacles.filter(it => it.solution.id == solution.id and not empty.has(it.group))
    found.append(obstacles_of(problem, solution, blocked.map(it => it.group)))
  }

  found
}

// Why a solution isn't known to get its due in the groups at these positions.
fn obstacles_of(problem: Problem, solution: Solution, blocked: [Size]) -> List<Text> {
  (id, name) = (solution.id, solution.name)
  due = blocked.filter(at => solution.intent.deserves(problem.groups[at]))
  unpassed = tests_for(problem, due).filter(test => passes_from(test, id) is none)
  failed = unpassed.filter(test => always_fails(test, id))
  stopped = unpassed.filter(test => test.results.get(id) == :too_slow)
  unrun = tests_for(problem, blocked).filter(test => not test.results.has(id))
  uncaught = blocked.filter(
    at => not due.has(at) and tests_for(problem, [at]).all(test => test.results.has(id))
  )

  var found = List<Text>()
  if not failed.is_empty() { found.push("{name} fails {names(failed)} at any limit.") }
  if not stopped.is_empty() {
    found.push("{name} was stopped on {names(stopped)}, so no limit is known to be enough for it.")
  }

  if not unrun.is_empty() { found.push("{name} hasn't been run on {names(unrun)}.") }
  if not uncaught.is_empty() {
    found.push("No recorded run shows {name} failing {groups_text(uncaught)} at any limit.")
  }

  // A file that was edited by hand may have a pass with neither a time nor a limit.
  if found.is_empty() and not unpassed.is_empty() {
    found.push("{name} needs a time on {names(unpassed)}.")
  }

  found
}

fn tests_for(problem: Problem, positions: [Size]) -> List<TestCase> {
  problem.tests.filter(test => positions.any(at => problem.groups[at].may_hold(test)))
}

fn names(tests: [TestCase]) -> Text { listed(tests.map(test => test.name)) }
