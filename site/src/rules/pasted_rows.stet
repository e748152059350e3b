// Cuts a pasted list into rows. A spreadsheet puts tabs between its cells, and quotes round one
// that has a line break or a quote. A CSV reader won't do, since other lines and cells stay as
// typed.

// A row with no tabs is `spaced`. One with an `unclosed` quote runs to the end of the list.
pub type RowText = spaced(Text) | tabbed(List<Text>) | unclosed

// `line_number` is that of its first line.
pub data Row { line_number: Int, text: RowText }

const cell_ends = ascii_set("\t\n")

pub fn rows_of(pasted: Str) -> List<Row> {
  lines = pasted.lines().map(line => "{line}\n").join("")
  var rows = List<Row>(), rest = lines[..], line_number = 1
  while rest.cut('\n') is (line, some(later)) {
    (text, after) = if line.has('\t') or starts_with_quoted_cell(rest) {
      cut_tabbed_row(rest)
    } else {
      (RowText.spaced(line), later)
    }

    if not line.is_blank() { rows.push(Row { line_number, text }) }
    line_number += rest[..rest.size - after.size].bytes.count(byte => byte == '\n')
    rest = after
  }

  rows
}

// If a row's first cell has a line break, its first line has no tab.
fn starts_with_quoted_cell(text: Str) -> Bool {
  cut_quoted(text) is some((_, after)) and after.starts_with("\t")
}

// Returns the row that the text starts with, and the lines after it.
fn cut_tabbed_row(text: Str) -> (RowText, Str) {
  var cells = List<Text>(), rest = text
  loop {
    (cell, after) = cut_cell(rest) else return (:unclosed, "")
    cells.push(cell)
    rest = after[1..]
    if after[0] == '\n' { return (:tabbed(cells), rest) }
  }
}

// Returns the first cell, and the rest from the tab or line break that ends it. None means that
// its quote isn't closed.
fn cut_cell(text: Str) -> (Text, Str)? {
  if text.starts_with("\"") {
    (inside, after) = try cut_quoted(text)
    if cell_ends.has(after[0]) { return (inside.replace("\"\"", "\""), after) }

    // A quote in the middle of a later line may be another row's, so it doesn't close this cell.
    if inside.has('\n') { return none }
  }

  end = text.bytes.find_in(cell_ends) else panic("every line ends in a line break")
  (text[..end], text[end..])
}

// Returns what's between the quote that the text starts with and the next that isn't doubled, and
// what follows that.
fn cut_quoted(text: Str) -> (Str, Str)? {
  quoted = try text.strip_prefix("\"")
  var at = 0
  loop {
    at += try quoted[at..].find('"')
    if not quoted[at + 1..].starts_with("\"") { return (quoted[..at], quoted[at + 1..]) }
    at += 2
  }
}
