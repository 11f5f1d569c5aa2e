import ./expressions { Overflow }

// Works out an expression in which `x` is 7.
fn evaluate(text: Str) -> i128 {
  var input = scanner(text)
  parsed = expression(edit input, Map.of_pairs([("x", 0)]))
  input.expect_end()
  parsed.value([7])
}

test evaluate {
  "1 + 2 * x # a comment"  => 15
  "(1 + 2) * x"            => 21
  "20 - x - 3"             => 10
  "x / 2 * 2"              => 6
  "(0 - x) % 4"            => 1
  "0xffffffffffffffff + 1" => 0x1_0000_0000_0000_0000
}

test "a bad expression is refused" {
  expect evaluate(
    each("", "y", "1 +", "(1", "1 / 0", "1 % x", "12ab", "18446744073709551616")
  ) fails scan.ParseError { .. }
  expect evaluate("(".repeat(2000)) fails scan.ParseError { .. }
  expect evaluate("0xffffffffffffffff * 0xffffffffffffffff") fails Overflow {}
}

fn byte_values(text: Str) -> Values {
  var input = scanner(text)
  values(edit input, 255)
}

test "allowed values include both ends of each range" {
  allowed = byte_values("1, 0x03..5")
  expect [0, 1, 2, 3, 4, 5, 6].filter(value => allowed.has(value)) == [1, 3, 4, 5]
  expect byte_values(each("", "1,", "5..3", "256", "1..256")) fails scan.ParseError { .. }
}

// Returns those values of `x`, from 1 to 3, for which a condition holds.
fn solutions(text: Str) -> List<Int> {
  var input = scanner(text)
  parsed = condition(edit input, Map.of_pairs([("x", 0)]))
  [1, 2, 3].filter(x => parsed.holds([x]))
}

test solutions {
  "x == 2"           => [2]
  "x != 2"           => [1, 3]
  "x <= 2"           => [1, 2]
  "x >= 2"           => [2, 3]
  "x < 2"            => [1]
  "x > 2"            => [3]
  "x + 1 in 2, 4..9" => [1, 3]
}
