import csv
import ./ids { ProblemId }
import ./sample { sample_problem }
import ./test_case { Amount }
import ./wording { sizes_text }

fn added_by(text: Str) -> List<Text> {
  var problem = sample_problem(ProblemId(1))
  add_tests(edit problem, text)
  problem.tests[12..].map(test => "{test.name} | {sizes_text(problem, test)} | {test.input.text}")
}

test "cells are split by tabs, or else by spaces" {
  expect added_by("13 2e5 1 gen path 7\n\nlast one\t5,000\t2 * 10^3\t\r\n")
    == ["13 | N = 200,000, Q = 1 | gen path 7", "last one | N = 5,000, Q = 2,000 | "]
}

test "a line that's wrong is named" {
  expect added_by("13 1 1\n\n14 5") fails Refusal.bad_line(3, "Q has to be a whole number.")
  expect added_by("13 1 1\n13 2 2") fails Refusal.bad_line(2, "The name “13” is already taken.")
  expect added_by("\t1\t1") fails Refusal.bad_line(1, "Give it a name.")
}

test "a size may have spaces round its times sign, as it may in a form" {
  expect added_by("13 5 2 × 10^5 gen path") == ["13 | N = 5, Q = 200,000 | gen path"]
}

type Gap = Int where 0 <= it <= 2

table Notation | before: Str | sign: Str | after: Str | amount: Str {
  plain        | "200,000"   | ""        | ""         | "200,000"
  product      | "2"         | "*"       | "10^5"     | "200,000"
  times        | "5"         | "×"       | "1000"     | "5,000"
  power        | "10"        | "^"       | "5"        | "100,000"
  myriads      | "20"        | "만"      | ""         | "200,000"
}

data Written { notation: Notation, gaps: (Gap, Gap) }

fn Written.text(self) -> Text {
  [
    @notation.before,
    " ".repeat(@gaps.0),
    @notation.sign,
    " ".repeat(@gaps.1),
    @notation.after,
  ].join("")
}

test "a line is added as it was meant, or is refused if a form would refuse one of its sizes" (
  n: Written,
  q: Written,
) {
  input = each("", "gen 2 * 3", "echo 'a  b'", "7", "만들기 5")
  line = ["13", n.text(), q.text(), input].join(each(" ", "\t"))
  if read_amount(n.text()) is none or read_amount(q.text()) is none {
    expect added_by(line) fails Refusal.bad_line(1, _)
  } else {
    expect added_by(line) == ["13 | N = {n.notation.amount}, Q = {q.notation.amount} | {input}"]
  }
}

type Thousands = Int where 1 <= it <= 999
type Units = Int where 0 <= it <= 99

test "a size that's cut off from its thousands is refused, whatever follows it" (
  thousands: Thousands,
  units: Units,
) {
  size = "{thousands} {units.zero_pad(3)}"
  expect added_by(
    "13 1 1\n14 {size}{each("", " 5", " {size} gen big", " 000")}"
  ) fails Refusal.bad_line(2, _)
}

test "sizes that are written plainly are added as they are" (n: Amount, q: Units) {
  expect added_by("13 {n} {q} 010") == ["13 | N = {n.with_commas()}, Q = {q} | 010"]
  expect added_by("007 {q} {n}") == ["007 | N = {q}, Q = {n.with_commas()} | "]
}

test "a leading zero is allowed where it can't be the end of a larger number" {
  expect added_by(each("13\t200\t007", "13 200 07", "13 200 0007")) == ["13 | N = 200, Q = 7 | "]
}

// README.md gives these two limits.
test "a spaced size isn't noticed if its end could be a size, or falls in the input" {
  expect added_by("13 200 500") == ["13 | N = 200, Q = 500 | "]
  expect added_by("13 5 200 000 gen") == ["13 | N = 5, Q = 200 | 000 gen"]
}

// This is how a spreadsheet copies an input of two lines.
const two_lines = "13-hand\t4\t1\t\"4 1\n9 8 7 6\""

test "a cell that's wholly in quotes may have line breaks and doubled quotes" {
  rows = [two_lines, `14-quoted→4→1→"gen ""a b"" 5"`, `15-path→4→1→"./my gen" 5`]
  expect added_by(rows.join("\n").replace("→", "\t")) == [
    "13-hand | N = 4, Q = 1 | 4 1\n9 8 7 6",
    `14-quoted | N = 4, Q = 1 | gen "a b" 5`,
    `15-path | N = 4, Q = 1 | "./my gen" 5`,
  ]
}

test "a quote that opens a cell and is never closed is refused" {
  expect added_by(two_lines[..two_lines.size - 1]) fails Refusal.bad_line(1, _)
}

// What a cell may hold. A line of numbers could pass for a test of its own.
table Piece | text: Str {
  quote     | "\""
  new_line  | "\n"
  tab       | "\t"
  space     | " "
  numbers   | "9 8 7"
  korean    | "예제"
}

type Pieces = List<Piece> where it.size <= 6

fn joined(pieces: Pieces) -> Text { pieces.map(piece => piece.text).join("") }

fn copied_row(cells: [Text], line_ending: csv.LineEnding) -> Text {
  var writer = csv.Writer.for_programs('\t', line_ending: line_ending)
  writer.write_row(cells)
  writer.take_text()
}

type Sheet = List<(Pieces, Pieces, Bool)> where it.size <= 4

test "each row that a spreadsheet copies is one test, whatever its cells hold or what's typed between" (
  sheet: Sheet,
  line_ending: csv.LineEnding,
) {
  var text = "", expected = List<Text>()
  for i, (name_start, input, has_typed_line) in sheet {
    name = "{joined(name_start)}row{i}"
    text.add(copied_row([name, "4", "1", joined(input)], line_ending))
    expected.push("{name.trim()} | N = 4, Q = 1 | {joined(input).trim()}")
    if has_typed_line {
      text.add("typed{i} 5 2 \"a\"\" b\n\n")
      expected.push("typed{i} | N = 5, Q = 2 | \"a\"\" b")
    }
  }

  expect added_by(text) == expected
}

test "a row that has lost its last quote is refused, even if a later row has quotes" (
  input: Pieces,
) {
  row = copied_row(["13", "4", "1", "4 1\n{joined(input)}"], :lf).trim()
  later = each("", "\n14 1 1", "\n14\t1\t1\t\"./my gen\" 5", "\n14\t1\t1\t\"4 1\n9 8 7\"")
  expect added_by("{row[..row.size - 1]}{later}") fails Refusal.bad_line(1, _)
}

test "a wrong row is named by its first line, however many lines those before it have" {
  expect added_by("{two_lines}\n\n14\t1\tx\t\"a\nb\"") fails Refusal.bad_line(4, _)
}

test "other quotes are kept as they are, and don't join lines" {
  input = each(`say "a`, `a" ""b""`, `"a" "b"`, `"" a`)
  expect added_by("13\t1\t1\t{input}\n\"14 1 1 \"{input}\n15 1 1 b\"")
    == ["13 | N = 1, Q = 1 | {input}", "\"14 | N = 1, Q = 1 | \"{input}", "15 | N = 1, Q = 1 | b\""]
}

test "any text is added or refused, with a test for each row that the button counts" (
  pieces: List<Piece>,
) {
  text = pieces.map(piece => piece.text).join("")
  added = added_by(text) catch _ { return }
  expect added.size == rows_of(text).size
}
