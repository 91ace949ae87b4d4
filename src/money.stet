// Exact sums of money, and how a price or a budget is written.

pub type Money = Decimal(2)

// A price or a budget. A sum of them can be larger.
pub type Amount = Money where 0 <= it <= 999_999_999.99

pub const amount_form = "1 to 9 digits and at most 2 decimals, such as 12 or 12.50"

// Three decimals are refused, so that "1,250" is never taken for 1.25.
pub fn read_amount(text: Str) -> Amount? {
  plain = text.replace(",", ".")
  (whole, decimals) = plain.cut('.')
  if not is_digits(whole, 9) { return none }
  if decimals is some(digits) and not is_digits(digits, 2) { return none }
  Amount.of(try Money.read(plain))
}

fn is_digits(text: Str, most: Size) -> Bool {
  1 <= text.size <= most and text.bytes.all(byte => byte.is_digit())
}
