// The ways in which judges and people spell a verdict.
import unicode
import ./test_case { Verdict }

// "Time limit exceeded" is the longest.
const most_words_in_a_name = 3

// A name's kind says how it may be joined to other words, and still be found by `names_a_failure`.
type Kind = short | english | korean_word | korean_phrase

// A lone O or P is left out, since people write those for a pass.
table spellings(verdict: Verdict, kind: Kind) -> List<Text> {
  :accepted        | :short         => ["a", "ac", "ok", "correct"]
  :accepted        | :english       => ["accepted"]
  :accepted        | :korean_word   => ["맞았습니다", "정답"]
  :wrong_answer    | :short         => ["w", "wa", "wrong"]
  :wrong_answer    | :english       => ["wrong answer"]
  :wrong_answer    | :korean_word   => ["틀렸습니다", "오답"]
  :too_slow        | :short         => ["t", "tl", "tle"]
  :too_slow        | :english       => ["time limit exceeded"]
  :too_slow        | :korean_phrase => ["시간 초과"]
  :out_of_memory   | :short         => ["m", "ml", "mle"]
  :out_of_memory   | :english       => ["memory limit exceeded"]
  :out_of_memory   | :korean_phrase => ["메모리 초과"]
  :crashed         | :short         => ["r", "re", "rte"]
  :crashed         | :english       => ["runtime error"]
  :crashed         | :korean_phrase => ["런타임 에러"]
  :too_much_output | :short         => ["ole"]
  :too_much_output | :english       => ["output limit exceeded"]
  :too_much_output | :korean_phrase => ["출력 초과"]
  :badly_presented | :short         => ["pe"]
  :badly_presented | :english       => ["presentation error"]
  :badly_presented | :korean_phrase => ["출력 형식이 잘못되었습니다"]
  _                | _              => []
}

data Name { verdict: Verdict, kind: Kind, text: Text, joined: Text }

fn unspaced(text: Str) -> Text { text.replace(" ", "") }

const names = Verdict.all.flat_map(
  verdict => Kind.all.flat_map(kind => spellings(verdict, kind)
    .map(text => Name { verdict, kind, text, joined: unspaced(text) }))
)

// Korean is read with or without its spaces.
fn key_of(text: Str) -> Text {
  if text.is_ascii() { text } else { unspaced(text) }
}

const verdicts = Map.of(names, name => (key_of(name.text), name.verdict))

// Baekjoon's judge writes a pass as "맞았습니다!!".
fn read_verdict(text: Str) -> Verdict? {
  verdicts.get(key_of(unicode.trim(text.replace("!", "")).lower_ascii()))
}

// The verdict that the first of these words name, taking as many of them as it can.
pub fn leading_verdict(words: [Str]) -> Verdict? {
  for count in reverse 1..=min(words.size, most_words_in_a_name) {
    if read_verdict(words[..count].join(" ")) is some(verdict) { return verdict }
  }

  none
}

// A text's words, each by itself, in every run that's short enough to be a name, and all together.
// Those that are put together have no spaces between them.
data Words { single: List<Str>, runs: List<Text>, joined: Text }

// A letter by itself is more likely a unit than a verdict, so it's left out.
fn words_of(text: Str) -> Words {
  single = unicode.split_where(text, c => not unicode.is_word_char(c)).filter(word => word.size > 1)
  var runs = List<Text>()
  for at in 0..single.size {
    for end in at + 1..=min(single.size, at + most_words_in_a_name) {
      runs.push(single[at..end].join(""))
    }
  }

  Words { single, runs, joined: single.join("") }
}

fn Name.is_among(self, words: Words) -> Bool {
  match @kind {
    // "re" is part of many words, so it has to be a word by itself.
    :short => words.single.has(@text)

    // It has to be whole words, but their spaces don't matter, as in "WrongAnswer".
    :english => words.runs.has(@joined)

    // Korean joins an ending to a name, as in "오답입니다", and may join the word before it too.
    // But "시나리오 답" spells 오답 by chance, so a name this short may span words only if it's all
    // of them.
    :korean_word => words.single.any(word => word.contains(@text)) or words.runs.has(@joined)

    // A longer name isn't spelled by chance, and people put its spaces in different places.
    :korean_phrase => words.joined.contains(@joined)
  }
}

// Whether a failure is named anywhere in a text that's in lower case.
pub fn names_a_failure(text: Str) -> Bool {
  words = words_of(text)
  names.any(name => name.verdict != :accepted and name.is_among(words))
}

test "a verdict is read from its code, its label, or a first letter that isn't O or P" (
  verdict: Verdict,
) {
  expect read_verdict(each(verdict.code, verdict.label)) == verdict
  letter = verdict.code[..1]
  expect read_verdict(letter) == if letter is "O" | "P" { none } else { some(verdict) }
}

expect read_verdict(" 맞았습니다!! ") == :accepted and read_verdict("시간 초과") == :too_slow
expect read_verdict("") is none and read_verdict("not accepted") is none
