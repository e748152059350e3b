// The lemmas about losses.
part of catches

proof fn stay_listed(
  some_losses: [Loss],
  losses: [Loss],
  test: TestCase,
  others: [TestCase],
  groups: [Group],
  solution: SolutionId,
  time_limit: Time?,
) {
  require every loss in some_losses { losses.has(loss) }
  require has_losses_with(some_losses, test, others, groups, solution, time_limit)

  claim has_losses_with(losses, test, others, groups, solution, time_limit)
}

pub proof fn warning_of_all_covers(
  losses: [Loss],
  test: TestCase,
  left: [TestCase],
  groups: [Group],
  solutions: [Solution],
  time_limit: Time?,
  warned: [Catch],
) {
  require every loss in losses { warned.has(loss.what) }
  require every solution in solutions {
    has_losses_with(losses, test, left, groups, solution.id, time_limit)
  }

  claim is_covered(test, left, groups, solutions, time_limit, warned)
  claim every solution in solutions {
    every group in groups {
      if test.catches(solution.id, time_limit) and group.may_hold(test) {
        outcome(left, group, solution.id, time_limit) == :failed
          or warned.has(Catch { solution: solution.id, group: group.id })
      }
    }
  }
}
