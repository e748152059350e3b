// All of a setter's problems. This is what the browser saves.
import json { Json }
import ./ids { ProblemId }
import ./names { free_name, is_same_name }
import ./problem { NamedDimension, Problem }
import ./refusal { Refusal }
import ./sample { sample_problem }

pub data Bank { problems: List<Problem> = [], last_id: Int = 0 }
pub Bank is Json

pub fn first_bank() -> Bank {
  var bank = Bank {}
  bank.add(sample_problem(ProblemId(0)))
  bank
}

pub fn Bank.find(self, id: ProblemId?) -> read Problem? {
  @problems.first_where(problem => problem.id == id)
}

pub fn Bank.position_of(self, id: ProblemId) -> Size {
  @problems.find_where(problem => problem.id == id) else fail Refusal.gone
}

// Adds a problem under an id of its own, with a number after its name if that's taken.
pub fn Bank.add(edit self, take problem: Problem) {
  // Opening a file replaces no problem, and leaves out nothing that was in it.
  claim @problems.size == old @problems.size + 1
  claim every i, earlier in old @problems { identical(@problems[i], earlier) }
  claim @problems.last() is some(added)
    and identical(added.tests, (old problem).tests)
    and identical(added.groups, (old problem).groups)
    and identical(added.solutions, (old problem).solutions)
    and identical(added.dimensions, (old problem).dimensions)
    and added.time_limit == (old problem).time_limit

  wanted = copy problem.name
  var number = 1
  while @problems.any(other => is_same_name(other.name, problem.name)) {
    number += 1
    problem.rename("{wanted} ({number})")
  }

  @last_id += 1
  problem.set_id(ProblemId(@last_id))
  @problems.push(problem)
}

// Renames a problem and sets its sizes, unless it has a name or a size that wasn't `seen` when the
// form opened.
pub fn Bank.change_problem(edit self, seen: Problem, typed: Str, dimensions: [NamedDimension]) {
  claim @problems.size == old @problems.size
  claim every i, earlier in old @problems {
    identical(@problems[i], earlier)
      or (earlier.id == seen.id
        and earlier.name == seen.name
        and every dimension in earlier.dimensions { seen.dimensions.has(dimension) })
  }

  others = @problems.filter(other => other.id != seen.id)
  name = free_name(typed, others.map(other => other.name))
  edit problem = @problems[@position_of(seen.id)]
  if problem.name != seen.name or not problem.dimensions.all(it => seen.dimensions.has(it)) {
    fail Refusal.outdated
  }

  problem.rename(name)
  problem.set_dimensions(dimensions)
}

// Undo takes back records, but not their ids. A form in another tab may still hold one of those,
// and would be saved over whichever record got it next.
pub fn Bank.skip_ids_of(edit self, other: Bank) {
  @last_id = max(@last_id, other.last_id)
  for edit problem in @problems {
    if other.find(problem.id) is some(version) { problem.skip_ids_of(version) }
  }
}

// The problem that has been added or changed, if there is one.
pub fn Bank.changed_since(self, earlier: Bank) -> ProblemId? {
  @problems.first_where(problem => not earlier.problems.has(problem))?.id
}

test "a problem whose name is taken gets a number, and an id that no other has had" {
  var bank = first_bank()
  for _ in 0..2 { bank.add(sample_problem(ProblemId(1))) }
  expect bank.problems.map(it => (Int(it.id), it.name))
    == [(1, "Lantern Festival"), (2, "Lantern Festival (2)"), (3, "Lantern Festival (3)")]
}
