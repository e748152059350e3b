// A test: its input, and what each solution did with that input.
import json { Json }
import ./ids { DimensionId, SolutionId, TestId }
import ./run { Run, Timing }
import ./times { Time, TimeLimit }

pub table Verdict | code: Str | label: Str {
  accepted        | "AC"      | "Accepted"
  wrong_answer    | "WA"      | "Wrong answer"
  too_slow        | "TLE"     | "Time limit exceeded"
  out_of_memory   | "MLE"     | "Memory limit exceeded"
  crashed         | "RE"      | "Runtime error"
  too_much_output | "OLE"     | "Output limit exceeded"
  badly_presented | "PE"      | "Presentation error"
}

// The size of an input in one dimension, such as its N, or a group's limit on that.
pub type Amount = Int where it >= 0

// `text` is the input itself, or the command that generates it.
pub data Input { sizes: Map<DimensionId, Amount> = Map(), text: Text = "" }

// Filling in a size that had never been recorded says more about the same input. Any other
// difference makes it a new one.
pub fn Input.differs_from(self, earlier: Input) -> Bool {
  spec keeps_sizes = every dimension, size in earlier.sizes { @sizes.get(dimension) == size }
  claim result == not (@text == earlier.text and keeps_sizes)
  claim if self == earlier { not result }

  @text != earlier.text or earlier.sizes.any((dimension, size) => @sizes.get(dimension) != size)
}

// Nobody loses results by filling in a size, whatever its value.
pub proof fn filling_in_a_size_is_no_edit(earlier: Input, filled: Input, dimension: DimensionId) {
  require filled.text == earlier.text and not earlier.sizes.has(dimension)
  require every other: DimensionId {
    other == dimension or filled.sizes.get(other) == earlier.sizes.get(other)
  }

  claim not filled.differs_from(earlier)
}

pub type TestCase {
  pub readonly id: TestId,
  pub name: Text,
  pub is_pinned: Bool = false,
  pub readonly input: Input,
  pub readonly results: Map<SolutionId, Verdict> = Map(),
  // These are kept apart from the verdicts so that a test is saved as it was before there were
  // times. `run_of` gives the two together, and `record` replaces both.
  pub readonly timings: Map<SolutionId, Timing> = Map(),
}
  // No result outlives the input that it was observed on, whichever method changes that.
  claim every method {
    not @input.differs_from(old @input) or (@results.is_empty() and @timings.is_empty())
  }

pub TestCase is Json

pub fn TestCase.new(id: TestId, name: Str, input: Input) -> TestCase {
  TestCase { id, name, input }
}

pub spec fn TestCase.has_no_results(self) -> Bool { @results.is_empty() and @timings.is_empty() }

pub spec fn TestCase.has_results_of(self, other: TestCase) -> Bool {
  identical(@results, other.results) and identical(@timings, other.timings)
}

pub fn TestCase.set_input(edit self, input: Input) {
  claim @input == input
  claim if input.differs_from(old @input) { @has_no_results() } else { @has_results_of(old self) }

  if input.differs_from(@input) {
    @results.clear()
    @timings.clear()
  }

  @input = input
}

pub spec fn TestCase.is_same_but_for_results(self, other: TestCase) -> Bool {
  identical(self, TestCase { ..other, results: @results, timings: @timings })
}

pub fn TestCase.run_of(self, solution: SolutionId) -> Run? {
  Run { verdict: try @results.get(solution), timing: @timings.get(solution) }
}

pub fn TestCase.time_of(self, solution: SolutionId) -> Time? { (try @run_of(solution)).time() }

// Records what a solution did, or with none, forgets it.
pub fn TestCase.record(edit self, solution: SolutionId, run: Run?) {
  claim @is_same_but_for_results(old self)
  claim @run_of(solution) == run
  claim every other: SolutionId {
    other == solution or @run_of(other) == (old self).run_of(other)
  }

  if run is some(observed) {
    @results[solution] = observed.verdict
  } else {
    @results.swap_remove(solution)
  }

  if run?.timing is some(timing) {
    @timings[solution] = timing
  } else {
    @timings.swap_remove(solution)
  }
}

pub fn TestCase.counts_as(self, solution: SolutionId, time_limit: Time?) -> Verdict? {
  claim result == if @run_of(solution) is some(run) { run.counts_as(time_limit) } else { none }

  // This is asked of every cell many times, so with no limit its timing isn't looked up.
  if time_limit is none { return @results.get(solution) }
  (try @run_of(solution)).counts_as(time_limit)
}

pub fn TestCase.accepts(self, solution: SolutionId, time_limit: Time?) -> Bool {
  claim result == (@run_of(solution) is some(run) and run.counts_as(time_limit) == :accepted)

  @counts_as(solution, time_limit) is some(:accepted)
}

pub fn TestCase.catches(self, solution: SolutionId, time_limit: Time?) -> Bool {
  claim result
    == (@counts_as(solution, time_limit) is not none and not @accepts(solution, time_limit))

  @counts_as(solution, time_limit) is some(verdict) and verdict != :accepted
}

// The cell may be empty, or have a result that says nothing about this limit.
pub fn TestCase.awaits(self, solution: SolutionId, time_limit: Time?) -> Bool {
  claim result == not (@accepts(solution, time_limit) or @catches(solution, time_limit))

  @counts_as(solution, time_limit) is none
}

// A TLE that counts as missing. It decides no score, but the solution may be too slow all the same.
pub fn TestCase.has_uncounted_tle(self, solution: SolutionId, time_limit: Time?) -> Bool {
  claim result
    == (@run_of(solution) is some(run)
      and run.verdict == :too_slow
      and run.counts_as(time_limit) is none)

  @results.get(solution) is some(:too_slow) and @awaits(solution, time_limit)
}

// Takes each result that has no timing to have been recorded under this limit.
pub fn TestCase.assume_limit(edit self, limit: TimeLimit) {
  claim identical(self, TestCase { ..old self, timings: @timings })
  claim every solution: SolutionId {
    @run_of(solution) == (old self).run_of(solution)
      .map(run => Run { ..run, timing: run.timing else :under(limit) })
  }

  for solution, _ in @results {
    if not @timings.has(solution) { @timings[solution] = :under(limit) }
  }
}

pub spec fn has_id(tests: [TestCase], id: TestId) -> Bool {
  any test in tests { test.id == id }
}

pub spec fn have_own_ids(tests: [TestCase]) -> Bool {
  every i in 0..tests.size {
    every j in 0..i { tests[i].id != tests[j].id }
  }
}
