import ./test_case { Input }

fn log_of(text: Str) -> JudgeLog {
  names = ["1", "10", "Big", "big a"]
  read_log(text, List.filled_by(names.size, i => TestCase(TestId(i), names[i], Input {})))
}

fn results_of(text: Str) -> List<(Int, Verdict)> {
  log_of(text).results.map((test, verdict) => (Int(test), verdict))
}

test "a line has a test's name and then a verdict, whatever follows" {
  line = each("10 TLE", "10.in: Time limit exceeded 2004 ms", "  10\t시간 초과\r\n", "10,tl,2.0")
  expect results_of(line) == [(1, :too_slow)]
}

test "a name isn't mistaken for another that starts in the same way" {
  expect results_of("big a WA\nBIG RE\n1 ok") == [(3, :wrong_answer), (2, :crashed), (0, :accepted)]
  expect log_of("100 AC").results.is_empty()
}

test "lines that give no result are listed" {
  expect log_of("Compiling\n\n1 skipped\n10\n10 AC").skipped == ["Compiling", "1 skipped", "10"]
}

test "a test that both passed and failed counts as failed" {
  expect results_of(each("1 AC\n1 WA", "1 WA\n1 AC")) == [(0, :wrong_answer)]
}

test "a run that ended well, but gave a wrong answer, isn't taken for a pass" {
  expect results_of("10 OK (0.02 s) Wrong answer") == []
}
