// Adds many tests at once, from lines that have a name, the sizes, and then perhaps the input.
import ./amounts { read_amount }
import ./problem { Problem }
import ./refusal { Refusal }
import ./test_case { Input }

// A spreadsheet puts tabs between its cells, which may then have spaces in them.
fn cells_of(line: Str) -> List<Str> {
  if line.has('\t') { line.split('\t').list() } else { line.words().list() }
}

// Stops at the first line that's wrong, with the tests before it added.
pub fn add_tests(edit problem: Problem, text: Str) {
  for index, line in text.lines() {
    if line.is_blank() { continue }
    cells = cells_of(line)
    var input = Input {}
    for at, dimension in problem.dimensions {
      input.sizes[dimension.id] = read_amount(cells.get(at + 1) else "")
        else fail Refusal.bad_line(index + 1, "{dimension.name} has to be a whole number.")
    }

    input.text = cells[1 + problem.dimensions.size..].join(" ").trim()
    _ = problem.add_test(cells[0], input) catch refusal {
      fail Refusal.bad_line(index + 1, "{refusal}")
    }
  }
}
