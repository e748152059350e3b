// Running times and time limits, and how they're written.
import unicode
import ./amounts { read_digits }

// Both are in milliseconds.
pub type Time = Int where it >= 0
pub type TimeLimit = Int where 1 <= it <= max_time_limit

pub const max_time_limit = 60_000
pub const examples = "450 ms, 1.5 s or 2초"

// How many of a number's decimal places are whole milliseconds.
table places_in(unit: Str) -> Size? {
  "ms"                 => 0
  "s" or "sec" or "초" => 3
  else                 => none
}

const numerals = ascii_set("0123456789.,")
const marks = ascii_set(".,")
const letters = ascii_set_where(c => c is 'a'..='z' | 'A'..='Z')

// Takes "1,100 ms", "0.4s", "1.2 sec" or "1.8초", and rounds up. It works on the digits, since a
// float would make 1.1 s a little over 1,100 ms.
pub fn read_time(typed: Str) -> Time? {
  text = unicode.trim(typed).lower_ascii()
  end = text.bytes.skip(0, numerals)
  places = try places_in(unicode.trim(text[end..]))
  (whole, decimals) = text[..end].cut('.')
  fraction = decimals else "0"
  if end == 0 or fraction.is_empty() or not fraction.bytes.all(it => it.is_digit()) { return none }
  padded = fraction.pad_end(places, fill: '0')
  units = if whole.is_empty() { 0 } else { try read_digits(whole) }
  rounded_down = try "{units}{padded[..places]}".to_int()
  is_exact = padded[places..].bytes.all(digit => digit == '0')
  Time.of(try rounded_down.checked_add(if is_exact { 0 } else { 1 }))
}

// Returns a line's first time, with the text before it and after it.
pub fn cut_time(line: Str) -> (Str, Time, Str)? {
  var end = 0
  while line.bytes[end..].find_in(numerals) is some(gap) {
    // Commas and dots before a number are punctuation, unless it's the one dot of ".5 s".
    from = end + gap
    (digit, is_joined) = (line.bytes.skip(from, marks), from > 0 and letters.has(line[from - 1]))
    start = if line[from..digit] == "." and not is_joined { from } else { digit }
    end = line.bytes.skip(from, numerals)

    // The 3 of "1e3 ms" or the 1.5 of "2m1.5s" isn't a number by itself.
    if is_joined and digit == from { continue }
    (_, rest) = unicode.split_prefix_where(line[end..], c => c is ' ' | '\t' | '\u{a0}')
    (unit, after) = unicode.split_prefix_where(rest, unicode.is_word_char)
    if read_time("{line[start..end]} {unit}") is some(time) { return (line[..start], time, after) }
  }

  none
}

// Any time is longer than none.
pub fn is_longer(time: Time?, other: Time?) -> Bool {
  time is some(first) and not (other is some(second) and second >= first)
}

pub fn time_text(time: Time) -> Text { "{time.with_commas()} ms" }

// A statement gives a limit in seconds, if it's a whole number of them.
pub fn limit_text(limit: Time) -> Text {
  if limit % 1000 == 0 { "{limit / 1000} s" } else { time_text(limit) }
}
