// Which mistakes would go unnoticed without some of the tests.
import ./group { Group }
import ./ids { GroupId, SolutionId, TestId }
import ./scoring { outcome }
import ./solution { Solution }
import ./test_case { TestCase }
import ./times { Time }

part proofs/catches

// A solution's failure in one group, or with no group, in the problem as a whole. The second kind
// covers a test that isn't in any group yet.
pub data Catch { solution: SolutionId, group: GroupId? }

// How a test comes to make a catch, from the surest way to the least sure. It may catch the
// solution for `certain`, or only `once_sized`, in a group that it may join, or it may just have a
// TLE that counts as missing.
pub type Grounds = certain | once_sized | uncounted_tle

// A catch that would go with some tests, and the surest grounds on which any of them makes it.
pub data Loss { what: Catch, grounds: Grounds }

// A test shows a mistake if it has any failure on record, whatever that counts as, or a pass that
// took longer than the limit.
pub spec fn shows_mistake(test: TestCase, solution: SolutionId, time_limit: Time?) -> Bool {
  claim result
    == (test.catches(solution, time_limit) or test.has_uncounted_tle(solution, time_limit))
  claim not (result and test.accepts(solution, time_limit))

  test.results.get(solution) is some(verdict)
    and (verdict != :accepted
      or (test.time_of(solution) is some(time) and time_limit is some(limit) and time > limit))
}

pub spec fn is_shown(tests: [TestCase], solution: SolutionId, time_limit: Time?) -> Bool {
  any test in tests { shows_mistake(test, solution, time_limit) }
}

pub spec fn is_shown_in(
  tests: [TestCase],
  group: Group,
  solution: SolutionId,
  time_limit: Time?,
) -> Bool {
  claim if outcome(tests, group, solution, time_limit) == :failed { result }

  any test in tests {
    group.holds(test) and shows_mistake(test, solution, time_limit)
  }
}

// Whether each mistake that a test shows is also shown by one of those `left`, both at all and in
// each group that the test is in or may join, unless the person was `warned` of it.
pub spec fn is_covered(
  test: TestCase,
  left: [TestCase],
  groups: [Group],
  solutions: [Solution],
  time_limit: Time?,
  warned: [Catch],
) -> Bool {
  every solution in solutions {
    if shows_mistake(test, solution.id, time_limit) {
      (warned.has(Catch { solution: solution.id, group: none })
          or is_shown(left, solution.id, time_limit))
        and every group in groups {
          not group.may_hold(test)
            or warned.has(Catch { solution: solution.id, group: group.id })
            or is_shown_in(left, group, solution.id, time_limit)
        }
    }
  }
}

// Whether a test makes a catch, or may once its sizes are filled in, and none of the `others` does.
pub spec fn is_last_catch(
  lost: Catch,
  test: TestCase,
  others: [TestCase],
  groups: [Group],
  time_limit: Time?,
) -> Bool {
  test.catches(lost.solution, time_limit)
    and if lost.group is some(id) {
      any group in groups {
        group.id == id
          and group.may_hold(test)
          and outcome(others, group, lost.solution, time_limit) != :failed
      }
    } else {
      every other in others { not other.catches(lost.solution, time_limit) }
    }
}

// Whether a test has an uncounted TLE for a catch, and none of the `others` shows that mistake.
pub spec fn is_last_tle(
  lost: Catch,
  test: TestCase,
  others: [TestCase],
  groups: [Group],
  time_limit: Time?,
) -> Bool {
  test.has_uncounted_tle(lost.solution, time_limit)
    and if lost.group is some(id) {
      any group in groups {
        group.id == id
          and group.may_hold(test)
          and not is_shown_in(others, group, lost.solution, time_limit)
      }
    } else {
      not is_shown(others, lost.solution, time_limit)
    }
}

// Whether a loss is no false alarm, since this test is the last to make it, as a real catch or as
// an uncounted TLE, whichever its grounds say.
pub spec fn is_lost_with(
  loss: Loss,
  test: TestCase,
  others: [TestCase],
  groups: [Group],
  time_limit: Time?,
) -> Bool {
  if loss.grounds == :uncounted_tle {
    is_last_tle(loss.what, test, others, groups, time_limit)
  } else {
    is_last_catch(loss.what, test, others, groups, time_limit)
  }
}

spec fn has_loss(losses: [Loss], what: Catch, is_real: Bool) -> Bool {
  any loss in losses {
    loss.what == what and not (is_real and loss.grounds == :uncounted_tle)
  }
}

// Whether the `losses` have each catch of a solution that would go with this test, both at all and
// in each group that it's in or may join. A real catch is never passed off as an uncounted TLE.
pub spec fn has_losses_with(
  losses: [Loss],
  test: TestCase,
  others: [TestCase],
  groups: [Group],
  solution: SolutionId,
  time_limit: Time?,
) -> Bool {
  if test.catches(solution, time_limit) {
    (others.any(other => other.catches(solution, time_limit))
        or has_loss(losses, Catch { solution, group: none }, true))
      and every group in groups {
        not group.may_hold(test)
          or outcome(others, group, solution, time_limit) == :failed
          or has_loss(losses, Catch { solution, group: group.id }, true)
      }
  } else if test.has_uncounted_tle(solution, time_limit) {
    (is_shown(others, solution, time_limit)
        or has_loss(losses, Catch { solution, group: none }, false))
      and every group in groups {
        not group.may_hold(test)
          or is_shown_in(others, group, solution, time_limit)
          or has_loss(losses, Catch { solution, group: group.id }, false)
      }
  }
}

// Whether a test makes a catch on these grounds. With no group, the catch is in the problem as a
// whole, which has every test.
pub fn makes_catch(
  test: TestCase,
  solution: SolutionId,
  group: read Group?,
  grounds: Grounds,
  time_limit: Time?,
) -> Bool {
  match grounds {
    :certain => test.catches(solution, time_limit) and (group?.holds(test) else true)
    :once_sized => test.catches(solution, time_limit) and (group?.awaits_size_of(test) else false)
    :uncounted_tle =>
      test.has_uncounted_tle(solution, time_limit) and (group?.may_hold(test) else true)
  }
}

// A test stands in for those that go only if it's sure to be in the group. Its own uncounted TLE
// stands in for another such TLE, but not for a real catch.
fn stands_in(
  other: TestCase,
  solution: SolutionId,
  group: read Group?,
  grounds: Grounds,
  time_limit: Time?,
) -> Bool {
  (other.catches(solution, time_limit)
      or (grounds == :uncounted_tle and other.has_uncounted_tle(solution, time_limit)))
    and (group?.holds(other) else true)
}

fn loss_in(
  group: read Group?,
  leaving: [TestCase],
  others: [TestCase],
  solution: SolutionId,
  time_limit: Time?,
) -> Loss? {
  claim every grounds: Grounds {
    if leaving.any(test => makes_catch(test, solution, group, grounds, time_limit))
        and not others.any(other => stands_in(other, solution, group, grounds, time_limit)) {
      result is some(loss) and Int(loss.grounds) <= Int(grounds)
    }
  }

  claim if result is some(loss) {
    loss.what == Catch { solution, group: group?.id }
      and leaving.any(test => makes_catch(test, solution, group, loss.grounds, time_limit))
      and not others.any(other => stands_in(other, solution, group, loss.grounds, time_limit))
  }

  grounds = try Grounds.all.first_where(
    it => leaving.any(test => makes_catch(test, solution, group, it, time_limit))
  )
  if others.any(other => stands_in(other, solution, group, grounds, time_limit)) { return none }
  Loss { what: Catch { solution, group: group?.id }, grounds }
}

fn losses_of(
  solution: SolutionId,
  leaving: [TestCase],
  others: [TestCase],
  groups: [Group],
  time_limit: Time?,
) -> List<Loss> {
  claim every test in leaving {
    has_losses_with(result, test, others, groups, solution, time_limit)
  }

  claim every loss in result {
    any test in leaving { is_lost_with(loss, test, others, groups, time_limit) }
  }

  // Most results are passes, which needn't be looked at again for each group.
  failing = leaving.filter(
    test => test.catches(solution, time_limit) or test.has_uncounted_tle(solution, time_limit)
  )
  var found = groups.filter_map(group => loss_in(group, failing, others, solution, time_limit))
  if loss_in(none, failing, others, solution, time_limit) is some(loss) { found.push(loss) }
  proof are_no_false_alarms(found, failing, others, groups, solution, time_limit)
  prove every test in failing {
    has_losses_with(found, test, others, groups, solution, time_limit)
  }

  found
}

// Each catch that the `leaving` tests make, or may, and for which none of the `others` stands in.
pub fn losses(
  leaving: [TestCase],
  others: [TestCase],
  groups: [Group],
  solutions: [Solution],
  time_limit: Time?,
) -> List<Loss> {
  claim every test in leaving {
    every solution in solutions {
      has_losses_with(result, test, others, groups, solution.id, time_limit)
    }
  }

  claim every loss in result {
    any test in leaving { is_lost_with(loss, test, others, groups, time_limit) }
  }

  found =
    solutions.flat_map(solution => losses_of(solution.id, leaving, others, groups, time_limit))

  prove every test in leaving {
    every solution in solutions {
      has_losses_with(found, test, others, groups, solution.id, time_limit)
    }
  } by {
    stay_listed(
      losses_of(solution.id, leaving, others, groups, time_limit),
      found,
      test,
      others,
      groups,
      solution.id,
      time_limit,
    )
  }

  found
}
