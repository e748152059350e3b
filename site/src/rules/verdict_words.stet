// The ways in which judges and people spell a verdict.
import unicode
import ./test_case { Verdict }

// A lone O or P is left out, since people write those for a pass.
table verdict_named(word: Str) -> Verdict? {
  "a" or "ac" or "ok" or "accepted" or "correct" or "맞았습니다" or "정답" => :accepted
  "w" or "wa" or "wrong answer" or "wrong" or "틀렸습니다" or "오답" => :wrong_answer
  "t" or "tl" or "tle" or "time limit exceeded" or "시간초과" => :too_slow
  "m" or "ml" or "mle" or "memory limit exceeded" or "메모리초과" => :out_of_memory
  "r" or "re" or "rte" or "runtime error" or "런타임에러" => :crashed
  "ole" or "output limit exceeded" or "출력초과" => :too_much_output
  "pe" or "presentation error" or "출력형식이잘못되었습니다" => :badly_presented
  else => none
}

// Baekjoon's judge writes a pass as "맞았습니다!!". Korean is read with or without its spaces.
pub fn read_verdict(text: Str) -> Verdict? {
  words = unicode.trim(text.replace("!", "")).lower_ascii()
  verdict_named(if words.is_ascii() { words } else { words.replace(" ", "") })
}

test "a verdict is read from its code, its label, or a first letter that isn't O or P" (
  verdict: Verdict,
) {
  expect read_verdict(each(verdict.code, verdict.label)) == verdict
  letter = verdict.code[..1]
  expect read_verdict(letter) == if letter is "O" | "P" { none } else { some(verdict) }
}

expect read_verdict(" 맞았습니다!! ") == :accepted and read_verdict("시간 초과") == :too_slow
expect read_verdict("") is none and read_verdict("not accepted") is none
