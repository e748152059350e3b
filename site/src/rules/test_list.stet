// Adds many tests at once, from lines that have a name, the sizes, and then perhaps the input.
import ./amounts { read_amount }
import ./problem { Problem }
import ./refusal { Refusal }
import ./test_case { Input }

const how_to_write = "Write a size with no spaces or leading zeros, as in 200,000 or 200000."

// A spreadsheet puts tabs between its cells, which may then have spaces in them.
fn cells_of(line: Str, size_count: Size) -> List<Str> {
  if line.has('\t') { return line.split('\t').list() }
  (name, after_name) = line.trim().cut(' ')
  var cells: List<Str> = [name], rest = (after_name else "").trim()
  for _ in 0..size_count {
    end = end_of_size(rest)
    cells.push(rest[..end])
    rest = rest[end..].trim()
  }

  cells.push(rest)
  cells
}

// A size goes on past a space that's beside one of its signs, so "2 × 10^5" isn't taken for two.
fn end_of_size(text: Str) -> Size {
  for at, byte in text.bytes {
    if byte != ' ' { continue }
    (before, next_word) = (text[..at].trim(), text[at..].trim().cut(' ').0)
    goes_on = next_word == "만"
      or ["*", "×", "^"].any(sign => before.ends_with(sign) or next_word.starts_with(sign))
    if not goes_on { return at }
  }

  text.size
}

// Without tabs, "200 000" is two cells, and only the second shows that they were meant as one.
fn is_end_of_number(cell: Str) -> Bool {
  cell.size == 3 and cell.starts_with("0") and cell.bytes.all(byte => byte.is_digit())
}

// Stops at the first line that's wrong, with the tests before it added.
pub fn add_tests(edit problem: Problem, text: Str) {
  for index, line in text.lines() {
    if line.is_blank() { continue }
    cells = cells_of(line, problem.dimensions.size)
    var input = Input {}
    for at, dimension in problem.dimensions {
      cell = cells.get(at + 1) else ""
      if not line.has('\t') and is_end_of_number(cell) {
        fail Refusal.bad_line(
          index + 1,
          "{dimension.name} is “{cell}”, which looks like the end of a larger number. {how_to_write}",
        )
      }

      input.sizes[dimension.id] = read_amount(cell)
        else fail Refusal.bad_line(index + 1, "{dimension.name} has to be a whole number.")
    }

    input.text = cells[1 + problem.dimensions.size..].join(" ").trim()
    _ = problem.add_test(cells[0], input) catch refusal {
      fail Refusal.bad_line(index + 1, "{refusal}")
    }
  }
}
