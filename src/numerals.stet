// Recognizes whole numbers of any size, where `to_int` takes only those that fit in 64 bits.

const digits = ascii_set("0123456789")

// Whether it's digits, with or without a sign. The number after a → in a file, or a row's number,
// may have a plus. A formula's numbers may not.
pub fn is_whole_number(text: Str, may_have_plus: Bool) -> Bool {
  has_sign = text.starts_with("-") or (may_have_plus and text.starts_with("+"))
  unsigned = if has_sign { text[1..] } else { text }
  not unsigned.is_empty() and leading_digits(unsigned).size == unsigned.size
}

pub fn leading_digits(text: Str) -> Str { text[..text.bytes.skip(0, digits)] }

test "a number has any size, and at most one sign" {
  may_have_plus = each(false, true)
  expect is_whole_number(each("0", "007", "-5", "99999999999999999999"), may_have_plus)
  expect is_whole_number("+5", may_have_plus) == may_have_plus
  expect not is_whole_number(each("", "-", "+", "--5", "-+5", "+-5", " 5", "1.5"), may_have_plus)
}
