// Running times and time limits, and how they're written.
import unicode
import ./amounts { read_digits }

// Both are in milliseconds.
pub type Time = Int where it >= 0
pub type TimeLimit = Int where 1 <= it <= max_time_limit

pub const max_time_limit = 60_000
pub const examples = "450 ms, 1.5 s or 2초"

// How many of a number's decimal places are whole milliseconds.
table places_in(unit: Str) -> Size? {
  "ms"                 => 0
  "s" or "sec" or "초" => 3
  else                 => none
}

const numerals = ascii_set("0123456789.,")

// Takes "1,100 ms", "0.4s", "1.2 sec" or "1.8초", and rounds up. It works on the digits, since a
// float would make 1.1 s a little over 1,100 ms.
pub fn read_time(typed: Str) -> Time? {
  text = unicode.trim(typed).lower_ascii()
  end = text.bytes.skip(0, numerals)
  places = try places_in(unicode.trim(text[end..]))
  (whole, decimals) = text[..end].cut('.')
  fraction = decimals else "0"
  if end == 0 or fraction.is_empty() or not fraction.bytes.all(it => it.is_digit()) { return none }
  padded = fraction.pad_end(places, fill: '0')
  units = if whole.is_empty() { 0 } else { try read_digits(whole) }
  rounded_down = try "{units}{padded[..places]}".to_int()
  is_exact = padded[places..].bytes.all(digit => digit == '0')
  Time.of(try rounded_down.checked_add(if is_exact { 0 } else { 1 }))
}

pub fn time_text(time: Time) -> Text { "{time.with_commas()} ms" }

// A statement gives a limit in seconds, if it's a whole number of them.
pub fn limit_text(limit: Time) -> Text {
  if limit % 1000 == 0 { "{limit / 1000} s" } else { time_text(limit) }
}
