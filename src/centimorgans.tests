fn millionths_of(text: Str) -> Int? { parse(text)?.millionths }

test millionths_of {
  "0"                         => 0
  "2.5"                       => 2_500_000
  "0.000001"                  => 1
  "0000000000000000000007.10" => 7_100_000
  "100000.000000"             => 100_000_000_000
}

test "anything else is refused" {
  for text in ["", ".", "1.", ".5", "1.2.3", "0.0000000", "1e3", "+1", "-0", "1.-1", " 1", "1,5"] {
    expect parse(text) is none
  }

  for text in ["100000.000001", "100001", "18446744073709551617"] { expect parse(text) is none }
}

test "an amount is read back from its text" (amount: Centimorgans) {
  expect parse("{amount}") == amount
}

test "a minimum isn't rounded" {
  expect Centimorgans { millionths: 16_000 }.is_reached_by(16)
  expect not Centimorgans { millionths: 16_001 }.is_reached_by(16)
}
