import ./test_case { Input }

fn log_of(text: Str) -> JudgeLog {
  names = ["1", "10", "Big", "big a"]
  read_log(text, List.filled_by(names.size, i => TestCase(TestId(i), names[i], Input {})))
}

fn results_of(text: Str) -> List<(Int, Verdict)> {
  log_of(text).results.map((test, run) => (Int(test), run.verdict))
}

test "a line has a test's name and then a verdict, whatever follows" {
  line = each("10 TLE", "10.in: Time limit exceeded 2004 ms", "  10\t시간 초과\r\n", "10,tl,2.0")
  expect results_of(line) == [(1, :too_slow)]
}

test "a name isn't mistaken for another that starts in the same way" {
  expect results_of("big a WA\nBIG RE\n1 ok") == [(3, :wrong_answer), (2, :crashed), (0, :accepted)]
  expect log_of("100 AC").results.is_empty()
}

test "lines that give no result are listed" {
  expect log_of("Compiling\n\n1 skipped\n10\n10 AC").skipped == ["Compiling", "1 skipped", "10"]
}

test "a test that both passed and failed counts as failed" {
  expect results_of(each("1 AC\n1 WA", "1 WA\n1 AC")) == [(0, :wrong_answer)]
}

test "a run that ended well, but gave a wrong answer, isn't taken for a pass" {
  expect results_of("10 OK (0.02 s) Wrong answer") == []
}

table Pass | text: Str {
  code     | "AC"
  letter   | "a"
  status   | "OK"
  english  | "Correct"
  korean   | "맞았습니다!!"
}

// What a judge may add to a line without giving a verdict, down to a unit that's one letter.
table Aside | text: Str {
  nothing   | ""
  time      | " 12 ms"
  units     | " (t 0.5, 3 M)"
  checker   | " answer is 5"
}

test "a line that begins with a pass is recorded as one only if it names no failure" (
  pass: Pass,
  aside: Aside,
  verdict: Verdict,
) {
  expect results_of("10 {pass.text}{aside.text}") == [(1, :accepted)]
  named = each(verdict.code, verdict.label, if verdict == :accepted { "정답" } else { "시간 초과" })
  line = "10 {pass.text}{aside.text}{each(" {named}", ": {named}.", " ({named})", " /{named}")}"
  if verdict == :accepted {
    expect results_of(line) == [(1, :accepted)]
  } else {
    expect results_of(line) == [] and log_of(line).skipped == [line]
  }
}

// A Mac may spell a Korean file's name letter by letter, though it looks just the same.
test "a test is known by any spelling that counts as the same name" {
  (whole, by_letter) = ("예제1", unicode.nfd("예제1"))
  (name, logged) = each((whole, by_letter), (by_letter, whole))
  log = read_log("{logged}.in: 시간 초과", [TestCase(TestId(1), name, Input {})])
  expect log.results.get(TestId(1))?.verdict == :too_slow
}

// The failures that a judge reports. They're written out, so that one the page lacks is noticed.
table Failure | code: Str | english: Str            | korean: Str {
  answer      | "WA"      | "Wrong answer"          | "틀렸습니다"
  time        | "TLE"     | "Time limit exceeded"   | "시간 초과"
  memory      | "MLE"     | "Memory limit exceeded" | "메모리 초과"
  crash       | "RE"      | "Runtime error"         | "런타임 에러"
  output      | "OLE"     | "Output limit exceeded" | "출력 초과"
  layout      | "PE"      | "Presentation error"    | "출력 형식이 잘못되었습니다"
}

test "every failure is read, with any of its Korean spaces left out, and undoes a pass before it" (
  aside: Aside,
  pass: Pass,
  gaps: [Bool; 3],
) {
  for failure in Failure.all {
    for named in [failure.code, failure.english, with_gaps(failure.korean, gaps)] {
      expect results_of("10: {named}{aside.text}").map(it => it.1.code) == [failure.code]
      expect results_of("10: {pass.text}{aside.text}, {named}") == []
    }
  }
}

fn with_gaps(name: Str, gaps: [Bool; 3]) -> Text {
  var spelled = ""
  for i, word in name.words().list() {
    spelled.add(if gaps[i] { " {word}" } else { word })
  }

  spelled
}

type Syllable = Int where 0xAC00 <= it <= 0xD7A3
type Syllables = List<Syllable> where it.size <= 3

fn korean_text(syllables: Syllables) -> Text {
  syllables.map(it => "{Char.of(it) else panic("a syllable is a character")}").join("")
}

test "no line that begins with a pass is recorded if it names a failure, however that's joined up" (
  pass: Pass,
  aside: Aside,
  gaps: [Bool; 3],
  before: Syllables,
  ending: Syllables,
) {
  var names: List<Text> = Failure.all.map(failure => with_gaps(failure.english, gaps))
  for korean in Failure.all.map(failure => failure.korean) + ["오답"] {
    names.push("{korean_text(before)}{with_gaps(korean, gaps)}{korean_text(ending)}")
  }

  for named in names {
    line = "10: {pass.text}{aside.text}, {named}"
    for logged in [line, unicode.nfd(line)] { expect log_of(logged).skipped == [logged] }
  }
}

// README.md says that other words aren't understood.
test "a pass stands if what follows is no failure's name, though it starts or ends like one" {
  said = each(
    "3 results read",
    "정답입니다",
    "시간 3초",
    "메모리 사용량",
    "시나리오 답 5",
    "was right",
    "simple",
    "r e",
    "t le",
    "FAIL",
  )
  expect results_of("10: OK, {said}") == [(1, :accepted)]
}

test "after a pass, a full name is found however it's split, in up to three whole words" {
  said = each("run time error", "Time limitExceeded", "오 답", "틀렸 습니다", "제한시 간초과로")
  expect results_of("10: OK, {said}") == []
}

test "an English name has to be whole words, and so has a one-word Korean name that's split" {
  said = each(
    "wronganswers",
    "no timelimitexceededs",
    "ti me limit exceeded",
    "오 답입니다",
    "틀 렸 습 니다",
  )
  expect results_of("10: OK, {said}") == [(1, :accepted)]
}

expect log_of("10: 오답입니다\n10: WrongAnswer").skipped.size == 2

test "a lone O or P gives no result, since people write those for a pass" (aside: Aside) {
  line = "10: {each("O", "o", "P", "p", "O!", "P E")}{aside.text}"
  expect results_of(line) == [] and log_of(line).skipped == [line]
}

// What a log gives for the test named "10".
fn read_as(text: Str) -> Text {
  run = log_of(text).results.get(TestId(1)) else return "nothing"
  if run.time() is some(time) { "{run.verdict.code} {time}" } else { run.verdict.code }
}

test read_as {
  "10: AC 0.2 ms"                     => "AC 1"
  "10: 5 ms AC"                       => "AC 5"
  "10 [5ms] Wrong answer"             => "WA 5"
  "10: OK (0.4s)"                     => "AC 400"
  "10: OK(.4 S)"                      => "AC 400"
  "10: AC 1,100 ms"                   => "AC 1100"
  "10,AC,120ms"                       => "AC 120"
  "10: 맞았습니다!! 2020 KB 310 ms"   => "AC 310"
  "10: 1.8초 시간 초과"               => "TLE 1800"
  "10: TLE time=1.2 sec, limit=1 sec" => "TLE 1200"
  "10: AC 1e3 ms"                     => "AC 1000"
  "10: AC 4.9e-324 s"                 => "AC 1"
  "10: AC time-5 ms"                  => "AC 5"
  "10: AC ...5 ms"                    => "AC 5"
  "10: 5 ms"                          => "nothing"
  "10: 5 ms OK, wrong answer"         => "nothing"
}

test "a number with no unit, or a piece of one, isn't taken for a time" {
  expect read_as(
    "10: AC {each("2", "5 subtasks", "256 초과", "1e+3", "1e+99999 ms", "2m1.5s", "1,5 s", "1.2.3 s")}"
  ) == "AC"
  expect read_log("2s: AC", [TestCase(TestId(1), "2s", Input {})]).results[TestId(1)].timing is none
}

test "the first time is taken, whatever it's for" {
  expect read_as("10: AC (limit 2 s) 310 ms") == "AC 2000"
  expect read_as("10: AC 1 min 5 s") == "AC 5000" and read_as("10: AC 1 100 ms") == "AC 100"
}

type Shift = Int where -12 <= it <= 12

// Writes a number of millionths with its point moved left by `shift`, and an exponent that makes up
// for that.
fn with_exponent(millionths: u32, shift: Shift, e: Str, plus: Str, width: Size) -> Text {
  places = 6 + shift
  digits = if places > 0 {
    Int(millionths).zero_pad(places + 1)
  } else {
    "{millionths}{"0".repeat(-places)}"
  }

  point = digits.size - max(places, 0)
  mantissa = if places > 0 { "{digits[..point]}.{digits[point..]}" } else { digits }
  "{mantissa}{e}{if shift < 0 { "-" } else { plus }}{shift.abs().zero_pad(width)}"
}

test "a time is the same wherever its point is put, and no piece of another number is taken for it" (
  millionths: u32,
  shift: Shift,
) {
  (e, plus, width) = each(("e", "+", 2), ("e", "", 1), ("E", "+", 3))
  number = with_exponent(millionths, shift, e, plus, width)
  for (unit, per_ms) in [(" ms", 1_000_000), ("s", 1_000), ("초", 1_000)] {
    expected = "AC {Int(millionths).ceil_div(per_ms)}"
    expect read_as("10: AC {number}{unit}") == expected
      and read_as("10: {number}{unit} AC") == expected
  }

  for other in ["{number},", "{number}", "x{number} ms", "1,5{e}{plus}3 ms", "{number}.5 s"] {
    expect read_as("10: WA expected {other} 15 ms") == "WA 15"
  }
}

type Logged = List<(Verdict, u16?, Bool)> where 1 <= it.size <= 5

test "of several runs, the first failure is kept, with the longest time for that verdict" (
  runs: Logged,
) {
  lines = runs.map(((verdict, time, is_first)) => {
    shown = time.map(it => "{it} ms") else ""
    if is_first { "10: {shown} {verdict.label}" } else { "10: {verdict.label} {shown}" }
  })

  kept = runs.map(it => it.0).first_where(verdict => verdict != :accepted) else :accepted
  longest = runs.filter(it => it.0 == kept).filter_map(it => it.1).max()
  expect read_as(lines.join("\n")) == "{kept.code}{longest.map(it => " {it}") else ""}"
}
