// The lemmas about losses.
part of catches

proof fn are_no_false_alarms(
  found: [Loss],
  leaving: [TestCase],
  others: [TestCase],
  groups: [Group],
  solution: SolutionId,
  time_limit: Time?,
) {
  require every loss in found {
    loss == loss_in(none, leaving, others, solution, time_limit) or any group in groups {
      loss == loss_in(group, leaving, others, solution, time_limit)
    }
  }

  claim every loss in found {
    any test in leaving { is_lost_with(loss, test, others, groups, time_limit) }
  }

  prove every group in groups {
    if loss_in(group, leaving, others, solution, time_limit) is some(loss) {
      any test in leaving { is_lost_with(loss, test, others, groups, time_limit) }
    }
  }
}

proof fn stay_listed(
  some_losses: [Loss],
  losses: [Loss],
  test: TestCase,
  others: [TestCase],
  groups: [Group],
  solution: SolutionId,
  time_limit: Time?,
) {
  require every loss in some_losses { losses.has(loss) }
  require has_losses_with(some_losses, test, others, groups, solution, time_limit)

  claim has_losses_with(losses, test, others, groups, solution, time_limit)
}

// It's enough to be warned of the losses, whatever their grounds.
pub proof fn warning_covers(
  losses: [Loss],
  tests: [TestCase],
  ids: Set<TestId>,
  left: [TestCase],
  groups: [Group],
  solutions: [Solution],
  time_limit: Time?,
  warned: [Catch],
) {
  require every loss in losses { warned.has(loss.what) }
  require every test in tests {
    every solution in solutions {
      not ids.has(test.id) or has_losses_with(losses, test, left, groups, solution.id, time_limit)
    }
  }

  claim every test in tests {
    not ids.has(test.id) or is_covered(test, left, groups, solutions, time_limit, warned)
  }

  claim every test in tests {
    every solution in solutions {
      every group in groups {
        if ids.has(test.id) and test.catches(solution.id, time_limit) and group.may_hold(test) {
          outcome(left, group, solution.id, time_limit) == :failed
            or warned.has(Catch { solution: solution.id, group: group.id })
        }
      }
    }
  }
}
