// Running times and time limits, and how they're written.
import unicode
import ./amounts { read_digits }

// Both are in milliseconds.
pub type Time = Int where it >= 0
pub type TimeLimit = Int where 1 <= it <= max_time_limit

pub const max_time_limit = 60_000
pub const examples = "450 ms, 1.5 s or 2초"

// How many of a number's decimal places are whole milliseconds.
table places_in(unit: Str) -> Size? {
  "ms"                 => 0
  "s" or "sec" or "초" => 3
  else                 => none
}

const numerals = ascii_set("0123456789.,")
const marks = ascii_set(".,")
const letters = ascii_set_where(c => c is 'a'..='z' | 'A'..='Z')

// Takes "1,100 ms", "0.4s", "1.2 sec" or "1.8초".
pub fn read_time(typed: Str) -> Time? {
  text = unicode.trim(typed)
  end = text.bytes.skip(0, numerals)
  time_from(text[..end], 0, unicode.trim(text[end..]))
}

// Rounds up. It works on the digits, since a float would make 1.1 s a little over 1,100 ms.
fn time_from(number: Str, exponent: i16, unit: Str) -> Time? {
  places = try places_in(unit.lower_ascii())
  (whole, decimals) = number.cut('.')
  fraction = decimals else "0"
  if number.is_empty() or fraction.is_empty() or not fraction.bytes.all(it => it.is_digit()) {
    return none
  }

  units = if whole.is_empty() { "0" } else { "{try read_digits(whole)}" }
  point = max(0, units.size + places + Int(exponent))
  padded = "{units}{fraction}".pad_end(point, fill: '0')
  rounded_down = try "0{padded[..point]}".to_int()
  is_exact = padded[point..].bytes.all(digit => digit == '0')
  Time.of(try rounded_down.checked_add(if is_exact { 0 } else { 1 }))
}

// Where the exponent that starts at `at` ends, as in "e+03" or "E3". That's `at` if there's none.
fn end_of_exponent(line: Str, at: Size) -> Size {
  match line.bytes[at..] {
    ['e' | 'E', '0'..='9', ..] => line.bytes.skip(at + 1, numerals)
    ['e' | 'E', '+' | '-', '0'..='9', ..] => line.bytes.skip(at + 2, numerals)
    else => at
  }
}

// No float that a judge prints has an exponent too large for this.
fn read_exponent(text: Str) -> i16? {
  if text.is_empty() { 0 } else { i16.of(try text[1..].to_int()) }
}

// Returns a line's first time, which may have an exponent, with the text before it and after it.
pub fn cut_time(line: Str) -> (Str, Time, Str)? {
  var end = 0
  while line.bytes[end..].find_in(numerals) is some(gap) {
    // Commas and dots before a number are punctuation, unless it's the one dot of ".5 s".
    from = end + gap
    (digit, is_joined) = (line.bytes.skip(from, marks), from > 0 and letters.has(line[from - 1]))
    start = if line[from..digit] == "." and not is_joined { from } else { digit }
    number_end = line.bytes.skip(from, numerals)
    end = if digit < number_end { end_of_exponent(line, number_end) } else { number_end }

    // The 1.5 of "2m1.5s" isn't a number by itself.
    if is_joined and digit == from { continue }
    exponent = read_exponent(line[number_end..end]) else continue
    (_, rest) = unicode.split_prefix_where(line[end..], c => c is ' ' | '\t' | '\u{a0}')
    (unit, after) = unicode.split_prefix_where(rest, unicode.is_word_char)
    if time_from(line[start..number_end], exponent, unit) is some(time) {
      return (line[..start], time, after)
    }
  }

  none
}

// Any time is longer than none.
pub fn is_longer(time: Time?, other: Time?) -> Bool {
  time is some(first) and not (other is some(second) and second >= first)
}

pub fn time_text(time: Time) -> Text { "{time.with_commas()} ms" }

// A statement gives a limit in seconds, if it's a whole number of them.
pub fn limit_text(limit: Time) -> Text {
  if limit % 1000 == 0 { "{limit / 1000} s" } else { time_text(limit) }
}
