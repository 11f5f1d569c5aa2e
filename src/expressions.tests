import ./syntax

fn parse(text: Str) -> Condition {
  var input = syntax.scanner(text)
  syntax.condition(edit input, Map.of_pairs([("x", 0), ("a", 1), ("b", 2)]))
}

test "an equation holds for just the value that it's solved for" (a: i8, b: i8, x: i8) {
  condition =
    parse(each("x == a", "a == x", "a - (b - x) == 3", "a * b == 1 + x - b", "a + x == 0"))
  solution = condition.solve_for(0) else panic("it can be solved")
  value = solution.value([x, a, b])
  expect condition.holds([value, a, b]) and condition.holds([x, a, b]) == (x == value)
}

test "other conditions aren't solved" {
  expect parse(each("x <= a", "x + x == a", "2 * x == a", "a == b", "x - 1 == x")).solve_for(0)
    is none
}
