// Recording results. Every score rests on them, so each change says just which cells it touches.
part of problem

// A result to record, or with no verdict, to forget.
pub data Entry { test: TestId, solution: SolutionId, verdict: Verdict?, time: Time? = none }

spec fn Entry.is_for(self, test: TestId, solution: SolutionId) -> Bool {
  @test == test and @solution == solution
}

spec fn Problem.has_solution(self, id: SolutionId) -> Bool {
  any solution in @solutions { solution.id == id }
}

// Whether each test has the input and the results that it had, or is new and has no results.
spec fn keep_their_results(tests: [TestCase], earlier: [TestCase]) -> Bool {
  every test in tests {
    (any it in earlier {
      it.id == test.id and identical(it.input, test.input) and test.has_results_of(it)
    }) or (not has_id(earlier, test.id) and test.has_no_results())
  }
}

spec fn differ_only_in_results(tests: [TestCase], earlier: [TestCase]) -> Bool {
  tests.size == earlier.size and every i, test in tests { test.is_same_but_for_results(earlier[i]) }
}

spec fn differ_only_in_column(
  tests: [TestCase],
  earlier: [TestCase],
  solution: SolutionId,
) -> Bool {
  differ_only_in_results(tests, earlier) and every i, test in tests {
    every other: SolutionId {
      other == solution or test.run_of(other) == earlier[i].run_of(other)
    }
  }
}

fn new_run(verdict: Verdict?, time: Time?, time_limit: TimeLimit?) -> Run? {
  claim result?.verdict == verdict
  claim if result is some(run) {
    run.time() == time
      and if time is none {
        run.bound() == time_limit and run.counts_as(time_limit) == verdict
      }
  }

  if time is some(taken) { return Run { verdict: try verdict, timing: :took(taken) } }
  Run { verdict: try verdict, timing: time_limit.map(limit => Timing.under(limit)) }
}

pub fn Problem.record(
  edit self,
  test: TestId,
  solution: SolutionId,
  verdict: Verdict?,
  time: Time? = none,
) {
  claim succeeds == (has_id(old @tests, test) and (old self).has_solution(solution))
  claim if fails { identical(self, old self) }
  claim identical(self, Problem { ..old self, tests: @tests })
  claim differ_only_in_column(@tests, old @tests, solution)
  claim if succeeds {
    every i, earlier in old @tests {
      @tests[i].run_of(solution)
        == if earlier.id == test {
          new_run(verdict, time, @time_limit)
        } else {
          earlier.run_of(solution)
        }
    }
  }

  if not @solutions.any(other => other.id == solution) { fail Refusal.gone }
  @tests[@position_of_test(test)].record(solution, new_run(verdict, time, @time_limit))
}

// Whether each cell that an entry names holds the result of the last entry to name it.
spec fn are_recorded(entries: [Entry], tests: [TestCase], time_limit: TimeLimit?) -> Bool {
  every at, entry in entries {
    every test in tests {
      test.id != entry.test
        or test.run_of(entry.solution) == new_run(entry.verdict, entry.time, time_limit)
        or any later in at + 1..entries.size { entries[later].is_for(entry.test, entry.solution) }
    }
  }
}

spec fn differ_only_in_cells(tests: [TestCase], earlier: [TestCase], entries: [Entry]) -> Bool {
  differ_only_in_results(tests, earlier) and every i, test in tests {
    every solution: SolutionId {
      test.run_of(solution) == earlier[i].run_of(solution)
        or any entry in entries { entry.is_for(test.id, solution) }
    }
  }
}

// Stops at the first entry that's refused, with those before it recorded.
pub fn Problem.record_all(edit self, entries: [Entry]) {
  claim succeeds == (every entry in entries {
    has_id(old @tests, entry.test) and (old self).has_solution(entry.solution)
  })

  claim identical(self, Problem { ..old self, tests: @tests })
  claim differ_only_in_cells(@tests, old @tests, entries)
  claim if succeeds { are_recorded(entries, @tests, @time_limit) }

  for entry in entries {
    @record(entry.test, entry.solution, entry.verdict, time: entry.time)
  }
}

// Whether a test has the input that it had when it was `seen`. A log knows a test by its name, so
// it must also have the input of the test that had that name then.
spec fn is_as_seen(test: TestCase, seen: [TestCase]) -> Bool {
  seen.first_where(it => it.id == test.id) is some(itself)
    and not test.input.differs_from(itself.input)
    and if seen.find_where(it => is_same_name(it.name, test.name)) is some(at) {
      not test.input.differs_from(seen[at].input)
    }
}

// Records a judge's log, unless the limit, or the input of a test that it's for, isn't what was
// `seen` when the form opened.
pub fn Problem.record_log(edit self, entries: [Entry], seen: [TestCase], seen_limit: TimeLimit?) {
  spec is_up_to_date = old @time_limit == seen_limit and every entry in entries {
    any test in old @tests { test.id == entry.test and is_as_seen(test, seen) }
  }

  claim succeeds
    == (is_up_to_date and every entry in entries { (old self).has_solution(entry.solution) })
  claim if not is_up_to_date { identical(self, old self) }
  claim identical(self, Problem { ..old self, tests: @tests })
  claim differ_only_in_cells(@tests, old @tests, entries)
  claim if succeeds { are_recorded(entries, @tests, seen_limit) }

  // No result lands on an input that the form hasn't seen.
  claim every i, test in @tests {
    every solution: SolutionId {
      test.run_of(solution) == (old @tests)[i].run_of(solution) or any earlier in seen {
        earlier.id == test.id and not test.input.differs_from(earlier.input)
      }
    }
  }

  if @time_limit != seen_limit { fail Refusal.outdated_limit }
  seen_names = seen.map(it => unicode.name_key(it.name))
  for entry in entries {
    test = @tests[@position_of_test(entry.test)]
    itself = seen.first_where(it => it.id == test.id) else fail Refusal.outdated_input(test.name)
    if test.input.differs_from(itself.input)
        or (seen_names.find(unicode.name_key(test.name)) is some(at)
          and test.input.differs_from(seen[at].input)) {
      fail Refusal.outdated_input(test.name)
    }
  }

  @record_all(entries)
}

// Gives a result a time, unless the test's input, or the result's verdict or time, isn't what was
// seen when the form opened.
pub fn Problem.set_time(edit self, test: TestCase, solution: SolutionId, seen: Run, time: Time) {
  claim succeeds
    == ((old self).has_solution(solution) and any earlier in old @tests {
      earlier.id == test.id
        and not earlier.input.differs_from(test.input)
        and earlier.results.get(solution) == seen.verdict
        and earlier.time_of(solution) == seen.time()
    })

  claim if fails { identical(self, old self) }
  claim identical(self, Problem { ..old self, tests: @tests })
  claim differ_only_in_column(@tests, old @tests, solution)
  claim if succeeds {
    every i, earlier in old @tests {
      @tests[i].run_of(solution)
        == if earlier.id == test.id {
          some(Run { verdict: seen.verdict, timing: :took(time) })
        } else {
          earlier.run_of(solution)
        }
    }
  }

  current = @tests[@position_of_test(test.id)]
  if current.input.differs_from(test.input) { fail Refusal.outdated_input(current.name) }
  run = current.run_of(solution) else fail Refusal.gone
  if run.verdict != seen.verdict or run.time() != seen.time() { fail Refusal.outdated }
  @record(test.id, solution, seen.verdict, time: time)
}

// Most results are passes, so it's quickest to record the failures and then accept the rest.
// Returns how many that was. A result that only counts as missing is left as it is.
pub fn Problem.accept_missing(edit self, solution: SolutionId) -> ignorable Int {
  claim if succeeds {
    result == (old @tests).count(test => not test.results.has(solution))
  }

  claim succeeds == (old self).has_solution(solution)
  claim if fails { identical(self, old self) }
  claim identical(self, Problem { ..old self, tests: @tests })
  claim differ_only_in_column(@tests, old @tests, solution)
  claim if succeeds {
    every i, earlier in old @tests {
      @tests[i].run_of(solution)
        == if earlier.results.has(solution) {
          earlier.run_of(solution)
        } else {
          new_run(:accepted, none, @time_limit)
        }
    }
  }

  // It never hides a failure, so no solution gets through a group that had stopped it.
  claim every group in @groups {
    every other in @solutions {
      (scoring.outcome(@tests, group, other.id, @time_limit) == :failed)
        == (scoring.outcome(old @tests, group, other.id, @time_limit) == :failed)
    }
  }

  if not @solutions.any(other => other.id == solution) { fail Refusal.gone }
  count = @tests.count(test => not test.results.has(solution))
  for edit test in @tests {
    if not test.results.has(solution) {
      test.record(solution, new_run(:accepted, none, @time_limit))
    }
  }

  count
}

pub fn Problem.clear_results(edit self, solution: SolutionId) {
  claim identical(self, Problem { ..old self, tests: @tests })
  claim differ_only_in_column(@tests, old @tests, solution)
  claim every test in @tests { not test.results.has(solution) }

  for edit test in @tests { test.record(solution, none) }
}

// The first limit is taken to be the one that the results so far were recorded under.
pub fn Problem.set_time_limit(edit self, seen: TimeLimit?, limit: TimeLimit) {
  claim succeeds == (old @time_limit == seen)
  claim if fails {
    identical(self, old self)
  } else {
    identical(self, Problem { ..old self, tests: @tests, time_limit: limit })
  }

  claim if old @time_limit is not none { identical(@tests, old @tests) }

  // No verdict or time is lost, and the first limit changes nothing for a result with no time.
  claim differ_only_in_results(@tests, old @tests)
  claim every i, earlier in old @tests {
    identical(@tests[i].results, earlier.results)
      and every solution: SolutionId { @tests[i].time_of(solution) == earlier.time_of(solution) }
  }

  claim if succeeds and seen is none {
    every i, earlier in old @tests {
      every solution, verdict in earlier.results {
        earlier.timings.has(solution)
          or @tests[i].run_of(solution) == Run { verdict, timing: :under(limit) }
      }
    }
  }

  if @time_limit != seen { fail Refusal.outdated }
  if @time_limit is none {
    for edit test in @tests { test.assume_limit(limit) }
  }

  @time_limit = limit
}

// So every score comes back too.
pub fn changing_the_limit_back_restores_all(problem: Problem, other: TimeLimit) -> ProofOnly<Bool> {
  claim succeeds and result

  limit = problem.time_limit else return proof_only(true)
  var changed = copy problem
  changed.set_time_limit(limit, other)
  changed.set_time_limit(other, limit)
  proof_only(identical(changed, problem))
}
