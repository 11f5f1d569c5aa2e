fn can_spend(budget: Budget, milliseconds: Int, bytes: Int) -> Bool {
  var spent = copy budget
  spent.time += milliseconds * millisecond
  spent.check(bytes) catch Exhausted {} { return false }
  true
}

test "the limit is the same up to 30 MB, and then grows with the file" {
  (size, times) = each((0, 1), (30 << 20, 1), (320_000_000, 10))
  budget = Budget.for_file(size)
  expect can_spend(budget, times * 30_000, times * (1600 << 20))
  expect not can_spend(budget, times * 45_000, 0)
  expect not can_spend(budget, 0, times * 1_900_000_000)
}

test "shares add up to no more memory than is left, and their time is charged" {
  count = each(1..=11)
  var budget = Budget(1000 * millisecond, 1000)
  budget.keep(100)
  var share = budget.share(count)
  expect can_spend(share, 0, 900 / count) and not can_spend(share, 0, 900 / count + 1)

  share.time = 100 * millisecond
  budget.charge(List.filled(count, share))
  left = 1000 - 100 * count.ceil_div(4)
  expect can_spend(budget, left, 900) and not can_spend(budget, left + 1, 0)
}
