// Adds many tests at once, from rows that have a name, the sizes, and then perhaps the input.
import ./amounts { read_amount }
import ./pasted_rows { rows_of }
import ./problem { Problem }
import ./refusal { Refusal }
import ./test_case { Input }

const how_to_write = "Write a size with no spaces or leading zeros, as in 200,000 or 200000."

// The cells of a line that has no tabs.
fn cells_of(line: Str, size_count: Size) -> List<Text> {
  (name, after_name) = line.trim().cut(' ')
  var cells: List<Text> = [name], rest = (after_name else "").trim()
  for _ in 0..size_count {
    end = end_of_size(rest)
    cells.push(rest[..end])
    rest = rest[end..].trim()
  }

  cells.push(rest)
  cells
}

// A size goes on past a space that's beside one of its signs, so "2 × 10^5" isn't taken for two.
fn end_of_size(text: Str) -> Size {
  for at, byte in text.bytes {
    if byte != ' ' { continue }
    (before, next_word) = (text[..at].trim(), text[at..].trim().cut(' ').0)
    goes_on = next_word == "만"
      or ["*", "×", "^"].any(sign => before.ends_with(sign) or next_word.starts_with(sign))
    if not goes_on { return at }
  }

  text.size
}

// Without tabs, "200 000" is two cells, and only the second shows that they were meant as one.
fn is_end_of_number(cell: Str) -> Bool {
  cell.size == 3 and cell.starts_with("0") and cell.bytes.all(byte => byte.is_digit())
}

// Stops at the first row that's wrong, with the tests before it added.
pub fn add_tests(edit problem: Problem, text: Str) {
  for row in rows_of(text) {
    cells = match row.text {
      :spaced(line) => cells_of(line, problem.dimensions.size)
      :tabbed(tabbed) => tabbed
      :unclosed =>
        fail Refusal.bad_line(row.line_number, "A quote opens a cell, but none closes it.")
    }

    var input = Input {}
    for at, dimension in problem.dimensions {
      cell = cells.get(at + 1) else ""
      if row.text is :spaced(_) and is_end_of_number(cell) {
        fail Refusal.bad_line(
          row.line_number,
          "{dimension.name} is “{cell}”, which looks like the end of a larger number. {how_to_write}",
        )
      }

      input.sizes[dimension.id] = read_amount(cell)
        else fail Refusal.bad_line(row.line_number, "{dimension.name} has to be a whole number.")
    }

    input.text = cells[1 + problem.dimensions.size..].join(" ").trim()
    _ = problem.add_test(cells[0], input) catch refusal {
      fail Refusal.bad_line(row.line_number, "{refusal}")
    }
  }
}
