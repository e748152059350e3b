// Reads the results of one run from lines such as "03-small.in: Wrong answer 12 ms".
import unicode
import ./ids { TestId }
import ./run { Run, Timing }
import ./test_case { TestCase, Verdict }
import ./times { cut_time, is_longer }
import ./verdict_words { leading_verdict, names_a_failure }

// `skipped` has the lines that gave no result.
pub data JudgeLog { results: Map<TestId, Run> = Map(), skipped: List<Text> = [] }

// A test's name, in the spelling by which names are compared.
data Name { test: TestId, folded: Text }

const openers = ascii_set("([ ")
const closers = ascii_set(")] ")

pub fn read_log(text: Str, tests: [TestCase]) -> JudgeLog {
  names = tests.map(test => Name { test: test.id, folded: unicode.name_key(test.name) })
  var log = JudgeLog {}
  for line in text.lines().filter(it => not it.is_blank()) {
    (test, run) = read_line(line, names) else {
      log.skipped.push(line.trim())
      continue
    }

    if log.results.get(test) is some(earlier) and not is_worse(run, earlier) { continue }
    log.results[test] = run
  }

  log
}

// A solution that fails in any run of a test can't be said to pass it, or to be quicker than its
// slowest run.
fn is_worse(run: Run, earlier: Run) -> Bool {
  if run.verdict != earlier.verdict { return earlier.verdict == :accepted }
  is_longer(run.time(), earlier.time())
}

fn read_line(line: Str, names: [Name]) -> (TestId, Run)? {
  folded = unicode.name_key(line)

  // Of tests named "big" and "big a", a line that starts "big a" is about the second.
  name =
    try names.filter(it => after_name(folded, it.folded) is not none).max_by(it => it.folded.size)
  rest = try after_name(folded, name.folded)
  (untimed, timing) = take_time(rest)
  spaced = untimed.replace(":", " ").replace(",", " ")
  verdict = try leading_verdict(spaced.words().list())

  // In "OK, wrong answer" the run failed, and in "OK, TL 2 s" it passed, so a person has to decide.
  if verdict == :accepted and names_a_failure(rest) { return none }
  (name.test, Run { verdict, timing })
}

// Takes out the first time and any brackets round it, so that a verdict which follows it comes
// first.
fn take_time(text: Str) -> (Text, Timing?) {
  (before, time, after) = cut_time(text) else return (text, none)
  ("{before.trim_end_chars(openers)} {after.trim_start_chars(closers)}", :took(time))
}

fn after_name(line: Str, name: Str) -> Text? {
  rest = try line.strip_prefix(name)
  after = rest.strip_prefix(".in") else rest.strip_prefix(".txt") else rest
  if after.bytes.first() is some(' ' | '\t' | ':' | ',') { after } else { none }
}
