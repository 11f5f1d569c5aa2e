// Parses the pieces of a layout's line: names, numbers, allowed values and expressions.
import scan { Scanner }
import ./expressions { Condition, Expression, Operator, Register, Values }

// The names that are in scope.
pub type Names = Map<Text, Register>

const word_characters = ascii_set_where(c => c is 'a'..='z' | 'A'..='Z' | '0'..='9' | '_')

pub fn scanner(line: Str) -> Scanner { scan.new(line, scan.Comments { line: "#" }) }

pub fn eat_keyword(edit input: Scanner, keyword: Str) -> Bool {
  input.eat_keyword(keyword, word_characters)
}

pub fn name(edit input: Scanner) -> Text {
  if not is_at_name(edit input) { fail input.error("expected a name") }
  input.eat_word(word_characters)
}

fn is_at_name(edit input: Scanner) -> Bool {
  input.skip_to_token() is some(byte) and (byte.is_letter() or byte == '_')
}

// Reads a number such as 10 or 0x0a.
pub fn number(edit input: Scanner) -> u64 {
  _ = input.skip_to_token()
  start = input.offset()
  word = input.eat_word(word_characters)
  parsed = if word.strip_prefix("0x") is some(digits) { from_hex(digits) } else { word.to_u64() }
  parsed else fail input.error_at(start, "expected a number of at most 64 bits")
}

fn from_hex(digits: Str) -> u64? {
  if digits.is_empty() { return none }
  var value: u64 = 0
  for digit in digits.bytes {
    value = (try value.checked_mul(16)) | u64(try digit.to_digit(16))
  }

  value
}

pub fn number_up_to(edit input: Scanner, largest: i128) -> u64 {
  parsed = number(edit input)
  if parsed > largest {
    fail input.error("{parsed} doesn't fit here, where the most is {largest}")
  }

  parsed
}

// Reads a list such as `9, 10, 32..126`.
pub fn values(edit input: Scanner, largest: i128) -> Values {
  var ranges = List<(i128, i128)>()
  loop {
    low = number_up_to(edit input, largest)
    high = if input.eat_token("..") { number_up_to(edit input, largest) } else { low }
    if low > high { fail input.error("the range {low}..{high} is empty") }
    ranges.push((low, high))
    if not input.eat_token(",") { return Values { ranges } }
  }
}

// The columns say whether each holds when its left side is less than, equal to or more than its
// right. A symbol comes before any shorter one that it begins with.
table Comparison | symbol: Str | if_less: Bool | if_equal: Bool | if_more: Bool {
  equal          | "=="        | false         | true           | false
  unequal        | "!="        | true          | false          | true
  at_most        | "<="        | true          | true           | false
  at_least       | ">="        | false         | true           | true
  less           | "<"         | true          | false          | false
  more           | ">"         | false         | false          | true
}

// Reads a comparison, or a test such as `kind in 1, 2`.
pub fn condition(edit input: Scanner, names: Names) -> Condition {
  left = expression(edit input, names)
  if eat_keyword(edit input, "in") {
    return Condition { subject: left, allowed: values(edit input, u64.max_value()) }
  }

  for comparison in Comparison.all {
    if not input.eat_token(comparison.symbol) { continue }

    var ranges = List<(i128, i128)>()
    if comparison.if_less { ranges.push((i128.min_value(), -1)) }
    if comparison.if_equal { ranges.push((0, 0)) }
    if comparison.if_more { ranges.push((1, i128.max_value())) }
    right = expression(edit input, names)
    return Condition { subject: :binary(left, :subtract, right), allowed: Values { ranges } }
  }

  fail input.error("expected a comparison or `in`")
}

pub fn expression(edit input: Scanner, names: Names) -> Expression {
  operation(edit input, names, above: 0) catch TooDeep {} {
    fail input.error("there are too many parentheses")
  }
}

// Reads operands for as long as the operators between them bind more tightly than `above`.
fn operation(edit input: Scanner, names: Names, above: Int) -> Expression {
  max_depth 1000

  var left = operand(edit input, names)
  while eat_operator(edit input, above) is some(operator) {
    right = operation(edit input, names, operator.binding)
    if operator is :divide | :remainder and not (right is :constant(divisor) and divisor > 0) {
      fail input.error("a divisor has to be a plain number above 0")
    }

    left = :binary(left, operator, right)
  }

  left
}

fn eat_operator(edit input: Scanner, above: Int) -> Operator? {
  for operator in Operator.all {
    if operator.binding > above and input.eat_token(operator.symbol) { return operator }
  }

  none
}

fn operand(edit input: Scanner, names: Names) -> Expression {
  if is_at_name(edit input) { return :register(known_name(edit input, names)) }
  if not input.eat_token("(") { return :constant(number(edit input)) }

  inner = operation(edit input, names, above: 0)
  input.expect_token(")")
  inner
}

pub fn known_name(edit input: Scanner, names: Names) -> Register {
  word = name(edit input)
  names.get(word) else fail input.error("no number named {word} is known here")
}
