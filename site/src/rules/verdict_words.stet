// The ways in which judges and people spell a verdict.
import unicode
import ./test_case { Verdict }

// A lone O or P is left out, since people write those for a pass.
table english_verdict(word: Str) -> Verdict? {
  "a" or "ac" or "ok" or "accepted" or "correct" => :accepted
  "w" or "wa" or "wrong answer" or "wrong" => :wrong_answer
  "t" or "tl" or "tle" or "time limit exceeded" => :too_slow
  "m" or "ml" or "mle" or "memory limit exceeded" => :out_of_memory
  "r" or "re" or "rte" or "runtime error"  => :crashed
  "ole" or "output limit exceeded"         => :too_much_output
  "pe" or "presentation error"             => :badly_presented
  else                                     => none
}

const korean_names: List<(Text, Verdict)> = [
  ("맞았습니다", :accepted),
  ("정답", :accepted),
  ("틀렸습니다", :wrong_answer),
  ("오답", :wrong_answer),
  ("시간 초과", :too_slow),
  ("메모리 초과", :out_of_memory),
  ("런타임 에러", :crashed),
  ("출력 초과", :too_much_output),
  ("출력 형식이 잘못되었습니다", :badly_presented),
]

fn unspaced(text: Str) -> Text { text.replace(" ", "") }

const korean_verdicts = Map.of(korean_names, ((name, verdict)) => (unspaced(name), verdict))

const joined_failures =
  Verdict.all.filter(it => it != :accepted).map(it => unspaced(it.label).lower_ascii())

// Baekjoon's judge writes a pass as "맞았습니다!!". Korean is read with or without its spaces.
pub fn read_verdict(text: Str) -> Verdict? {
  words = unicode.trim(text.replace("!", "")).lower_ascii()
  if words.is_ascii() { english_verdict(words) } else { korean_verdicts.get(unspaced(words)) }
}

// Whether these words, in lower case, are a failure's full English name but for its spaces.
pub fn spell_english_failure(words: [Str]) -> Bool { joined_failures.has(words.join("")) }

// Korean joins an ending to a name, as in "오답입니다", and may join the word before it too.
pub fn has_korean_failure(text: Str) -> Bool {
  joined = unspaced(text)
  korean_names.any(
    ((name, verdict)) => verdict != :accepted
      and if name.has(' ') { joined.contains(unspaced(name)) } else { text.contains(name) }
  )
}

test "a verdict is read from its code, its label, or a first letter that isn't O or P" (
  verdict: Verdict,
) {
  expect read_verdict(each(verdict.code, verdict.label)) == verdict
  letter = verdict.code[..1]
  expect read_verdict(letter) == if letter is "O" | "P" { none } else { some(verdict) }
}

expect read_verdict(" 맞았습니다!! ") == :accepted and read_verdict("시간 초과") == :too_slow
expect read_verdict("") is none and read_verdict("not accepted") is none
