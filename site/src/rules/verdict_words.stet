// The ways in which judges and people spell a verdict.
import unicode
import ./test_case { Verdict }

table verdict_named(word: Str) -> Verdict? {
  "a" or "ac" or "ok" or "accepted" or "correct" or "맞았습니다" or "정답" => :accepted
  "w" or "wa" or "wrong answer" or "wrong" or "틀렸습니다" or "오답" => :wrong_answer
  "t" or "tl" or "tle" or "time limit exceeded" or "시간 초과" => :too_slow
  "m" or "ml" or "mle" or "memory limit exceeded" or "메모리 초과" => :out_of_memory
  "r" or "re" or "rte" or "runtime error" or "런타임 에러" => :crashed
  else => none
}

// Baekjoon's judge writes a pass as "맞았습니다!!".
pub fn read_verdict(text: Str) -> Verdict? {
  verdict_named(unicode.trim(text.replace("!", "")).lower_ascii())
}

test "a verdict is read from its code, its label or its first letter" (verdict: Verdict) {
  expect read_verdict(each(verdict.code, verdict.label, verdict.code[..1])) == verdict
}

expect read_verdict(" 맞았습니다!! ") == :accepted and read_verdict("시간 초과") == :too_slow
expect read_verdict("") is none and read_verdict("not accepted") is none
