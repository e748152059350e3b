// Reads the results of one run from lines such as "03-small.in: Wrong answer 12 ms".
import unicode
import ./ids { TestId }
import ./test_case { TestCase, Verdict }
import ./verdict_words { read_verdict }

// `skipped` has the lines that gave no result.
pub data JudgeLog { results: Map<TestId, Verdict> = Map(), skipped: List<Text> = [] }

// "Time limit exceeded" is the longest.
const most_words_in_a_verdict = 3

pub fn read_log(text: Str, tests: [TestCase]) -> JudgeLog {
  var log = JudgeLog {}
  for line in text.lines().filter(it => not it.is_blank()) {
    (test, verdict) = read_line(line, tests) else {
      log.skipped.push(line.trim())
      continue
    }

    // A solution that fails in any run of a test can't be said to pass it.
    if log.results.get(test) is none | some(:accepted) { log.results[test] = verdict }
  }

  log
}

fn read_line(line: Str, tests: [TestCase]) -> (TestId, Verdict)? {
  lowered = unicode.lower(unicode.trim(line))

  // Of tests named "big" and "big a", a line that starts "big a" is about the second.
  test = try tests.filter(it => after_name(lowered, it.name) is not none).max_by(it => it.name.size)
  (test.id, try leading_verdict(try after_name(lowered, test.name)))
}

fn after_name(line: Str, name: Str) -> Text? {
  rest = try line.strip_prefix(unicode.lower(name))
  after = rest.strip_prefix(".in") else rest.strip_prefix(".txt") else rest
  if after.bytes.first() is some(' ' | '\t' | ':' | ',') { after } else { none }
}

fn leading_verdict(text: Str) -> Verdict? {
  spaced = text.replace(":", " ").replace(",", " ")
  words = spaced.words().list()
  for count in reverse 1..=min(words.size, most_words_in_a_verdict) {
    if read_verdict(words[..count].join(" ")) is some(verdict) { return verdict }
  }

  none
}
