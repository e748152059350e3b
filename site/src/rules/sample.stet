// The problem that a first visit opens with. Its tests are nearly good enough: one mistake slips
// through a group, one solution hasn't been run on everything, and several tests add nothing.
import ./ids { ProblemId }
import ./problem { Problem }
import ./solution { Intent }
import ./test_case { Amount, Input, Verdict }

// `results` has a word for each solution, in the order that they're added below.
table SampleTest | title: Str        | n: Amount | q: Amount | text: Str                  | results: Str {
  t1             | "01-sample"       | 5         | 2         | "5 2\n3 1 4 1 5\n1 3\n2 4" | "AC AC AC AC AC AC AC"
  t2             | "02-one-lantern"  | 1         | 1         | "1 1\n7\n1 1"              | "AC AC AC AC WA AC AC"
  t3             | "03-small-random" | 60        | 40        | "gen random 60 40"         | "AC AC AC AC AC AC AC"
  t4             | "04-small-bright" | 100       | 100       | "gen bright 100 100"       | "AC AC AC AC AC AC AC"
  t5             | "05-mid-random"   | 2_000     | 3_000     | "gen random 2000 3000"     | "AC AC TLE AC WA AC AC"
  t6             | "06-mid-wide"     | 5_000     | 5_000     | "gen wide 5000 5000"       | "AC AC TLE AC WA AC AC"
  t7             | "07-long-random"  | 150_000   | 1         | "gen random 150000 1"      | "AC AC MLE AC AC RE AC"
  t8             | "08-long-bright"  | 200_000   | 1         | "gen bright 200000 1"      | "AC AC MLE WA WA RE AC"
  t9             | "09-large-random" | 90_000    | 90_000    | "gen random 90000 90000"   | "AC AC MLE AC WA AC AC"
  t10            | "10-large-narrow" | 200_000   | 200_000   | "gen narrow 200000 200000" | "AC AC MLE AC WA RE AC"
  t11            | "11-large-wide"   | 200_000   | 200_000   | "gen wide 200000 200000"   | "AC TLE MLE AC WA RE -"
  t12            | "12-large-bright" | 200_000   | 200_000   | "gen bright 200000 200000" | "AC AC MLE WA WA RE AC"
}

pub fn sample_problem(id: ProblemId) -> Problem {
  var problem = Problem(id, "Lantern Festival")
  fill(edit problem) catch _ { panic("the sample's names are all different") }
  problem
}

fn fill(edit problem: Problem) {
  (n, q) = (problem.add_dimension("N"), problem.add_dimension("Q"))
  small = problem.add_group(11, Map.of_pairs([(n, 100), (q, 100)]))
  middle = problem.add_group(23, Map.of_pairs([(n, 5_000), (q, 5_000)]))
  one_query = problem.add_group(19, Map.of_pairs([(n, 200_000), (q, 1)]))
  problem.add_group(47, Map.of_pairs([(n, 200_000), (q, 200_000)]))

  solutions = [
    problem.add_solution("Prefix sums", Intent { kind: :correct, note: "The model answer" }),
    problem.add_solution("Plain loop", Intent {
      kind: :slow,
      note: "Adds up each range afresh",
      earns: [small, middle, one_query],
    }),
    problem.add_solution("All pairs", Intent {
      kind: :slow,
      note: "Tabulates every range first",
      earns: [small],
    }),
    problem.add_solution("32-bit sums", Intent {
      kind: :wrong,
      note: "Overflows past 2³¹",
      earns: [small],
    }),
    problem.add_solution("Off by one", Intent { kind: :wrong, note: "Drops the last lantern" }),
    problem.add_solution("Short array", Intent {
      kind: :wrong,
      note: "Has room for 100,000",
      earns: [small, middle],
    }),
    problem.add_solution("Slow input", Intent {
      kind: :slow,
      note: "Flushes after every line",
      earns: [small, middle, one_query],
    }),
  ]

  for row in SampleTest.all {
    test = problem.add_test(row.title, Input {
      sizes: Map.of_pairs([(n, row.n), (q, row.q)]),
      text: row.text,
    })

    for i, code in row.results.words().list() {
      problem.record(test, solutions[i], Verdict.all.first_where(verdict => verdict.code == code))
    }
  }
}
