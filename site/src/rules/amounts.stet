// Reads a size the way that a problem's statement would write it.
import unicode
import ./test_case { Amount }

pub const examples = "200000, 2e5 or 2*10^5"

// Takes "200000", "200,000", "2e5", "2*10^5" or "20만".
pub fn read_amount(typed: Str) -> Amount? {
  var product = 1
  for factor in unicode.trim(typed).replace("×", "*").split('*') {
    product = try product.checked_mul(try read_factor(factor.trim()))
  }

  Amount.of(product)
}

fn read_factor(text: Str) -> Int? {
  if text.strip_suffix("만") is some(myriads) {
    return (try read_digits(myriads)).checked_mul(10_000)
  }

  if text.cut('^') is (base, some(exponent)) { return power(try read_digits(base), exponent) }
  if text.lower_ascii().cut('e') is (digits, some(exponent)) {
    return (try read_digits(digits)).checked_mul(try power(10, exponent))
  }

  read_digits(text)
}

// A comma has to be where it would separate thousands, so that "1,5" isn't taken for fifteen.
pub fn read_digits(text: Str) -> Int? {
  number = try text.replace(",", "").parse_digits(10)
  if text.has(',') and number.with_commas() != text { none } else { number }
}

fn power(base: Int, exponent: Str) -> Int? {
  times = try u8.of(try read_digits(exponent))
  var product = 1
  for _ in 0..times { product = try product.checked_mul(base) }
  product
}

test "a size can be written in several ways" {
  expect read_amount(each("200000", " 200,000 ", "2e5", "2E5", "2*10^5", "2 × 10^5", "20만"))
    == 200_000
}

test "anything else is refused" {
  expect read_amount(each("", "-1", "1.5", "1,5", "2e", "e5", "N", "2*", "10^19", "1e99", "1 2"))
    is none
}

test "a size reads back as it's shown" (amount: Amount) {
  expect read_amount(amount.with_commas()) == amount
}
