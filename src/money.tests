fn as_read(text: Str) -> Text {
  amount = read_amount(text) else return "refused"
  "{amount}"
}

test "an amount has a full stop or a comma, and is printed with two decimals" {
  expect as_read("0") == "0.00"
  expect as_read("12") == "12.00"
  expect as_read(each("12.5", "12,5", "12.50", "12,50", "000000012.5")) == "12.50"
  expect as_read("0,05") == "0.05"
  expect as_read("999999999.99") == "999999999.99"
}

test "anything else is refused" {
  expect as_read(each("", "£5", "5p", "-5", "+5", "1e3", "５", " 5", "5 ", "1 250")) == "refused"
  expect as_read(each("1,250", "1.500", "5.", ".5", ",", "1,2.5", "1.2.3", "5.-1")) == "refused"
  expect as_read(each("1000000000", "0000000001", "99999999999999999999999")) == "refused"
}

test "every amount is read back exactly" (whole: u32, cents: u8) {
  text = "{whole % 1_000_000_000}.{(cents % 100).zero_pad(2)}"
  expect as_read(text.replace(".", each(".", ","))) == text
}
