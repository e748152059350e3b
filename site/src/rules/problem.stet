// One contest problem, and every change that can be made to it. Those that record results are in
// problem_results.stet, and those that delete tests are in problem_deleting.stet.
import json { Json }
import unicode
import ./catches { Catch, Loss }
import ./group { Group, Points }
import ./hardest
import ./ids { DimensionId, GroupId, ProblemId, SolutionId, TestId }
import ./names { are_fit_names, free_name, is_blank_name, is_same_name }
import ./refusal { Refusal }
import ./run { Run, Timing }
import ./scoring
import ./solution { Intent, Solution }
import ./test_case { Amount, Input, TestCase, Verdict, has_id, have_own_ids }
import ./times { Time, TimeLimit }
import ./trimming

part problem_deleting
part problem_results
part problem_soundness

// A file's ids are held to this, so that counting on from them can't overflow.
const max_id = 4_294_967_295

// A way in which an input is large or small, such as N, Q or the greatest value in it.
pub data Dimension { key id: DimensionId, name: Text }

// A dimension as a form has it. One with no id is new.
pub data NamedDimension { id: DimensionId?, name: Text }

pub type Problem {
  pub readonly id: ProblemId,
  pub readonly name: Text,
  pub readonly dimensions: List<Dimension> = [],
  pub readonly groups: List<Group> = [],
  pub readonly tests: List<TestCase> = [],
  pub readonly solutions: List<Solution> = [],
  pub readonly time_limit: TimeLimit? = none,
  // An id is never used twice, so a new record can't inherit what was said about a deleted one.
  last_id: Int = 0,
}
  // The page names a test by its id, so an id mustn't stand for two of them.
  // allow(slow-guard): a problem has a few hundred tests, and its screens compare them in pairs too.
  claim have_own_ids(@tests)
  claim every test in @tests { Int(test.id) <= @last_id }
  // Whatever is changed, and even if the change is refused, a backup can still be opened.
  claim every method { not (old self).is_sound() or @is_sound() }
  claim every method { @last_id >= old @last_id }
  // Whatever a file has said about an id, a group or a size that's added later starts afresh.
  claim every method { @adds_only_fresh_records_to(old self) }
  // There's no way round the checks that these two make before they delete a test.
  claim every method except [remove_tests, trim] {
    every test in old @tests { has_id(@tests, test.id) }
  }
  // A solution's score and its due change with these, so nothing else may touch them.
  claim every method except [set_dimensions, add_group, change_group, move_group, remove_group] {
    identical(@groups, old @groups)
  }
  claim every method except [add_solution, change_solution, remove_solution, remove_group] {
    identical(@solutions, old @solutions)
  }
  claim every method except [set_time_limit] { @time_limit == old @time_limit }
  // No other change records, alters or forgets a result, or edits the input that it's for.
  claim every method except [
    change_test,
    remove_solution,
    record,
    record_all,
    record_log,
    set_time,
    accept_missing,
    clear_results,
    set_time_limit,
  ] { keep_their_results(@tests, old @tests) }

pub Problem is Json

pub fn Problem.new(id: ProblemId, name: Str) -> Problem {
  require not is_blank_name(name)
  claim result.is_sound()

  Problem { id, name }
}

pub fn Problem.set_id(edit self, id: ProblemId) {
  claim identical(self, Problem { ..old self, id })

  @id = id
}

pub fn Problem.rename(edit self, name: Str) {
  require not is_blank_name(name)
  claim identical(self, Problem { ..old self, name })

  @name = name
}

// A file may have a tick or a size for an id that hasn't been given out, so a new group or
// dimension passes over those. Refusing the file would shut out the backups that have been made of
// it since.
fn Problem.new_id(edit self, passed_over: [Int] = []) -> Int {
  claim identical(self, Problem { ..old self, last_id: @last_id })
  claim succeeds == (any id in old @last_id + 1..=max_id { not passed_over.has(id) })
  claim if fails {
    @last_id == old @last_id
  } else {
    old @last_id < result <= max_id and result == @last_id and not passed_over.has(result)
  }

  if @last_id >= max_id { fail Refusal.out_of_ids }
  unfit = Set.of(passed_over)
  for id in @last_id + 1..=max_id {
    if unfit.has(id) { continue }
    @last_id = id
    return id
  }

  fail Refusal.out_of_ids
}

fn Problem.ticked_ids(self) -> List<Int> {
  @solutions.flat_map(solution => solution.intent.earns.map(id => Int(id)))
}

fn Problem.measured_ids(self) -> List<Int> {
  @tests.flat_map(test => test.input.sizes.keys().map(id => Int(id)))
}

// Makes sure that no id which `other` has given out is given out again.
pub fn Problem.skip_ids_of(edit self, other: Problem) {
  claim identical(self, Problem { ..old self, last_id: @last_id })
  claim if other.is_sound() { @last_id == max(old @last_id, other.last_id) }

  @last_id = max(@last_id, min(other.last_id, max_id))
}

// Whether the names and ids are as the methods here would have left them.
pub fn Problem.is_well_formed(self) -> Bool {
  claim result == @is_sound()

  (dimensions, groups) = (@dimensions.map(it => it.id), @groups.map(it => it.id))
  solutions = @solutions.map(it => it.id)
  ids = dimensions.map(id => Int(id))
    + groups.map(id => Int(id))
    + solutions.map(id => Int(id))
    + @tests.map(it => Int(it.id))

  0 <= @last_id <= max_id
    and Set.of(ids).size == ids.size
    and ids.all(id => 1 <= id <= @last_id)
    and @groups.all(group => group.limits.all((id, _) => dimensions.has(id)))
    and @tests.all(test => test.results.all((id, _) => solutions.has(id)))
    and are_fit_names([@name])
    and are_fit_names(@dimensions.map(it => it.name))
    and are_fit_names(@solutions.map(it => it.name))
    and are_fit_names(@tests.map(it => it.name))
}

pub fn Problem.total_points(self) -> Int { @groups.sum(group => group.points) }

fn Problem.has_dimension(self, id: DimensionId) -> Bool { @dimensions.any(it => it.id == id) }

// Leaves out any limit on a size that's gone, as it may be since a form was opened in another tab.
pub fn Problem.known_limits(self, limits: Map<DimensionId, Amount>) -> Map<DimensionId, Amount> {
  claim every id: DimensionId {
    result.get(id) == if @has_dimension(id) { limits.get(id) } else { none }
  }

  limits.filter((id, _) => @has_dimension(id))
}

pub fn Problem.add_dimension(edit self, typed: Str) -> ignorable DimensionId {
  name = free_name(typed, @dimensions.map(other => other.name))
  id = DimensionId(@new_id(passed_over: @measured_ids()))
  @dimensions.push(Dimension { id, name })
  id
}

// Adds, renames and removes dimensions. The tests' inputs haven't changed, so they're left alone,
// and keep their results.
pub fn Problem.set_dimensions(edit self, wanted: [NamedDimension]) {
  claim identical(@tests, old @tests)
  claim if fails { identical(@groups, old @groups) }
  claim if succeeds {
    @groups.size == old @groups.size and every i, earlier in old @groups {
      @groups[i].id == earlier.id
        and @groups[i].points == earlier.points
        and every id: DimensionId {
          @groups[i].limits.get(id) == @known_limits(earlier.limits).get(id)
        }
    }
  }

  var dimensions = List<Dimension>()
  for row in wanted {
    if is_blank_name(row.name) { fail Refusal.blank_dimension }
    name = free_name(row.name, dimensions.map(other => other.name))
    if row.id is some(id) and (not @has_dimension(id) or dimensions.any(it => it.id == id)) {
      fail Refusal.gone
    }

    dimensions.push(Dimension {
      id: row.id else DimensionId(@new_id(passed_over: @measured_ids())),
      name,
    })
  }

  for edit group in @groups {
    group.limits.retain((id, _) => dimensions.any(it => it.id == id))
  }

  @dimensions = dimensions
}

pub fn Problem.add_group(
  edit self,
  points: Points,
  limits: Map<DimensionId, Amount>,
) -> ignorable GroupId {
  claim succeeds == (any number in old @last_id + 1..=max_id {
    every solution in @solutions { not solution.intent.earns.has(GroupId(number)) }
  })

  claim if succeeds {
    @groups == old @groups + [Group { id: result, points, limits: (old self).known_limits(limits) }]
  }

  id = GroupId(@new_id(passed_over: @ticked_ids()))
  @groups.push(Group { id, points, limits: @known_limits(limits) })
  id
}

// Each of the methods that save a form takes the record that was `seen` when the form opened, and
// refuses to replace any other version of it.
pub fn Problem.change_group(
  edit self,
  seen: Group,
  points: Points,
  limits: Map<DimensionId, Amount>,
) {
  claim identical(self, Problem { ..old self, groups: @groups })
    and @groups.size == old @groups.size
  claim succeeds
    == ((old @groups).first_where(it => it.id == seen.id) is some(earlier)
      and earlier.points == seen.points
      and @known_limits(earlier.limits) == @known_limits(seen.limits))
  claim if fails { identical(self, old self) }
  claim if succeeds {
    @groups.has(Group { id: seen.id, points, limits: @known_limits(limits) })
  }

  claim every i, earlier in old @groups { earlier.id == seen.id or identical(@groups[i], earlier) }

  at = @groups.find_where(other => other.id == seen.id) else fail Refusal.gone
  if @groups[at].points != seen.points
      or @known_limits(@groups[at].limits) != @known_limits(seen.limits) {
    fail Refusal.outdated
  }

  @groups[at] = Group { id: seen.id, points, limits: @known_limits(limits) }
}

// Puts a group just before another, or with none, last.
pub fn Problem.move_group(edit self, id: GroupId, before: GroupId?) {
  claim identical(self, Problem { ..old self, groups: @groups })
  claim is_permutation(@groups, old @groups)

  from = @groups.find_where(group => group.id == id) else fail Refusal.gone
  moved = @groups.remove(from)
  @groups.insert(@groups.find_where(group => group.id == before) else @groups.size, moved)
}

pub fn Problem.remove_group(edit self, id: GroupId) {
  claim identical(@groups, (old @groups).filter(group => group.id != id))

  // Every solution deserves what it did of the groups that are left.
  claim @solutions.size == old @solutions.size
  claim every i, earlier in old @solutions {
    @solutions[i].id == earlier.id and every group in @groups {
      @solutions[i].intent.deserves(group) == earlier.intent.deserves(group)
    }
  }

  @groups.retain(group => group.id != id)
  for edit solution in @solutions { solution.intent.earns.retain(other => other != id) }
}

pub fn Problem.add_solution(edit self, typed: Str, intent: Intent) -> ignorable SolutionId {
  claim if succeeds {
    @solutions == old @solutions + [Solution { id: result, name: unicode.trim(typed), intent }]
  }

  // It starts with no results, whatever was recorded for a solution that has been deleted.
  claim if succeeds and (old self).is_sound() {
    every test in @tests { not test.results.has(result) }
  }

  name = free_name(typed, @solutions.map(other => other.name))
  id = SolutionId(@new_id())
  @solutions.push(Solution { id, name, intent })
  id
}

pub fn Problem.change_solution(edit self, seen: Solution, typed: Str, intent: Intent) {
  claim identical(self, Problem { ..old self, solutions: @solutions })
    and @solutions.size == old @solutions.size
  claim if succeeds {
    @solutions.has(Solution { id: seen.id, name: unicode.trim(typed), intent })
  }

  claim every i, earlier in old @solutions {
    identical(@solutions[i], earlier)
      or (succeeds and earlier.id == seen.id and earlier.says_the_same_as(seen, @groups))
  }

  id = seen.id
  at = @solutions.find_where(solution => solution.id == id) else fail Refusal.gone
  if not @solutions[at].says_the_same_as(seen, @groups) { fail Refusal.outdated }
  others = @solutions.filter(other => other.id != id)
  @solutions[at] = Solution { id, name: free_name(typed, others.map(other => other.name)), intent }
}

pub fn Problem.remove_solution(edit self, id: SolutionId) {
  claim identical(self, Problem { ..old self, tests: @tests, solutions: @solutions })
  claim identical(@solutions, (old @solutions).filter(solution => solution.id != id))
  claim differ_only_in_column(@tests, old @tests, id)
  claim every test in @tests { not test.results.has(id) }

  @clear_results(id)
  @solutions.retain(solution => solution.id != id)
}

pub fn Problem.position_of_test(self, id: TestId) -> Size {
  @tests.find_where(test => test.id == id) else fail Refusal.gone
}

pub fn Problem.add_test(edit self, typed: Str, input: Input) -> ignorable TestId {
  claim if succeeds {
    @tests == old @tests + [TestCase(result, unicode.trim(typed), input)]
  }

  name = free_name(typed, @tests.map(other => other.name))
  id = TestId(@new_id())
  @tests.push(TestCase(id, name, input))
  id
}

pub fn Problem.change_test(edit self, seen: TestCase, typed: Str, input: Input) {
  claim identical(self, Problem { ..old self, tests: @tests })
  claim @tests.size == old @tests.size
  claim every i, earlier in old @tests {
    if earlier.id == seen.id {
      @tests[i].id == seen.id and @tests[i].is_pinned == earlier.is_pinned
    } else {
      identical(@tests[i], earlier)
    }
  }

  claim if fails { identical(self, old self) }
  claim if succeeds {
    any test in @tests {
      test.id == seen.id and test.name == unicode.trim(typed) and test.input == input
    }
  }

  claim if succeeds {
    any earlier in old @tests {
      earlier.id == seen.id and earlier.name == seen.name and earlier.input == seen.input
    }
  }

  // A test whose input has changed has no results, and every other test has all that it had.
  claim every i, earlier in old @tests {
    if @tests[i].input.differs_from(earlier.input) {
      earlier.id == seen.id and @tests[i].has_no_results()
    } else {
      @tests[i].has_results_of(earlier)
    }
  }

  at = @position_of_test(seen.id)
  if @tests[at].name != seen.name or @tests[at].input != seen.input { fail Refusal.outdated }
  others = @tests.filter(other => other.id != seen.id)
  @tests[at].name = free_name(typed, others.map(other => other.name))
  @tests[at].set_input(input)
}

pub fn Problem.pin_test(edit self, id: TestId, is_pinned: Bool) {
  claim succeeds == has_id(old @tests, id)
  claim @tests.size == old @tests.size
  claim every i, earlier in old @tests {
    @tests[i].id == earlier.id
      and @tests[i].is_pinned == if earlier.id == id { is_pinned } else { earlier.is_pinned }
  }

  @tests[@position_of_test(id)].is_pinned = is_pinned
}
