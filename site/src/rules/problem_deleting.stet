// Deleting tests. A catch goes only after a warning, and the smaller set takes none.
part of problem

// The `one` test of a row's button has to be there still. Any of the `ticked` ones may have gone
// already, as in another tab.
pub type Deletion = one(TestCase) | ticked(Set<TestId>)

pub fn Deletion.ids(self) -> Set<TestId> {
  claim every id: TestId {
    result.has(id) == match self {
      :one(test) => id == test.id
      :ticked(ids) => ids.has(id)
    }
  }

  match self {
    :one(test) => Set.of([test.id])
    :ticked(ids) => ids
  }
}

// The catches that would be lost if these tests all went, or may be, by a TLE that counts as
// missing. Two tests that cover for each other have no sole catch apart, and may have one together.
pub fn Problem.losses(self, ids: Set<TestId>) -> List<Loss> {
  spec left = @tests.filter(test => not ids.has(test.id))
  claim every test in @tests {
    every solution in @solutions {
      not ids.has(test.id)
        or catches.has_losses_with(result, test, left, @groups, solution.id, @time_limit)
    }
  }

  // It's no false alarm: one of them has the last such TLE, or catches that solution, and nothing
  // that's left would.
  claim every loss in result {
    any test in @tests {
      ids.has(test.id) and catches.is_lost_with(loss, test, left, @groups, @time_limit)
    }
  }

  catches.losses(
    @tests.filter(test => ids.has(test.id)),
    @tests.filter(test => not ids.has(test.id)),
    @groups,
    @solutions,
    @time_limit,
  )
}

// Deletes all of these tests, or none if that would lose a catch that the person wasn't `warned`
// of. Returns how many went.
pub fn Problem.remove_tests(edit self, deletion: Deletion, warned: [Catch]) -> ignorable Int {
  spec is_gone = deletion is :one(test) and not has_id(old @tests, test.id)
  claim succeeds
    == (not is_gone and (old self).losses(deletion.ids()).all(loss => warned.has(loss.what)))
  claim if fails { identical(self, old self) }

  // They all go, and the others are as they were, in the same order.
  claim if succeeds {
    identical(self, Problem { ..old self, tests: @tests })
      and identical(@tests, (old @tests).filter(test => not deletion.ids().has(test.id)))
      and result == old @tests.size - @tests.size
  }

  // No solution gets through a group that it used to fail, without a warning that says so.
  claim every solution in @solutions {
    every group in @groups {
      scoring.outcome(old @tests, group, solution.id, @time_limit) != :failed
        or scoring.outcome(@tests, group, solution.id, @time_limit) == :failed
        or warned.has(Catch { solution: solution.id, group: group.id })
    }
  }

  // Nor does a catch go without one, if it would be a group's last once the sizes are filled in.
  claim every test in old @tests {
    every measured: TestCase {
      every solution in @solutions {
        every group in @groups {
          if succeeds
              and deletion.ids().has(test.id)
              and test.catches(solution.id, @time_limit)
              and not measured.input.differs_from(test.input)
              and group.holds(measured) {
            scoring.outcome(@tests, group, solution.id, @time_limit) == :failed
              or warned.has(Catch { solution: solution.id, group: group.id })
          }
        }
      }
    }
  }

  // Nor does the last evidence against a solution go without one.
  claim every solution in @solutions {
    (old @tests).any(test => test.catches(solution.id, @time_limit))
        == @tests.any(test => test.catches(solution.id, @time_limit))
      or warned.has(Catch { solution: solution.id, group: none })
  }

  // Nor does the last test that shows a mistake, even by a TLE that counts as missing.
  claim every test in old @tests {
    has_id(@tests, test.id)
      or catches.is_covered(test, @tests, @groups, @solutions, @time_limit, warned)
  }

  if deletion is :one(test) and not @tests.any(it => it.id == test.id) { fail Refusal.gone }
  ids = deletion.ids()
  if not @losses(ids).all(loss => warned.has(loss.what)) {
    fail if deletion is :one(_) { Refusal.unwarned_loss } else { Refusal.unwarned_joint_loss }
  }

  spec left = @tests.filter(test => not ids.has(test.id))
  proof catches.warning_covers(
    @losses(ids),
    @tests,
    ids,
    left,
    @groups,
    @solutions,
    @time_limit,
    warned,
  )

  count = @tests.size
  @tests.retain(test => not ids.has(test.id))
  count - @tests.size
}

// Deletes those of the `unwanted` tests that no score depends on, and returns how many that was.
pub fn Problem.trim(edit self, unwanted: [TestId]) -> Int {
  claim every solution in @solutions {
    scoring.score(@tests, @groups, solution.id, @time_limit)
      == scoring.score(old @tests, old @groups, solution.id, @time_limit)
  }

  claim identical(self, Problem { ..old self, tests: @tests })
  claim result == old @tests.size - @tests.size

  // The tests that are left are as they were, in the same order.
  claim identical(@tests, (old @tests).filter(test => has_id(@tests, test.id)))

  // It deletes no test that wasn't asked for, or that has been pinned since it was proposed.
  claim every test in old @tests {
    has_id(@tests, test.id) or (unwanted.has(test.id) and not test.is_pinned)
  }

  // An unwanted test is left only if it's needed.
  claim every test in @tests {
    not unwanted.has(test.id) or trimming.is_needed(test, @tests, @groups, @solutions, @time_limit)
  }

  claim hardest.keeps_hardest(@tests, old @tests, @groups, @solutions)
  claim trimming.has_same_outcomes(@tests, old @tests, @groups, @solutions, @time_limit)
  claim every test in old @tests {
    has_id(@tests, test.id) or trimming.is_spent(test, old @tests, @groups, @solutions, @time_limit)
  }

  // It gives no warning, so it mustn't delete the last evidence against any solution.
  claim every solution in @solutions {
    @tests.any(test => test.catches(solution.id, @time_limit))
      == (old @tests).any(test => test.catches(solution.id, @time_limit))
  }

  claim every test in old @tests {
    has_id(@tests, test.id)
      or catches.is_covered(test, @tests, @groups, @solutions, @time_limit, [])
  }

  // Nor may it delete a test that some group may yet turn out to need.
  claim every test in old @tests { has_id(@tests, test.id) or trimming.is_placed(test, @groups) }

  count = @tests.size
  @tests = trimming.trim(@tests, unwanted, @groups, @solutions, @time_limit)
  prove every test in old @tests {
    has_id(@tests, test.id)
      or catches.is_covered(test, @tests, @groups, @solutions, @time_limit, [])
  } by {
    trimming.spent_tests_are_covered(test, @tests, old @tests, @groups, @solutions, @time_limit)
  }

  count - @tests.size
}
