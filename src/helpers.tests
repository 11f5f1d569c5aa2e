// What the tests of many modules share.
import random { Rng }
import ./budgets { Budget }
import ./layouts { Layout }
import ./parser

// In a test's layout, a semicolon stands for a line break.
pub fn layout_of(source: Str) -> Layout { parser.parse(source.replace(";", "\n")) }

// A layout that ends in this means the same, but is left to the plain search. The sweep gives up on
// arithmetic that might overflow, even if it's never run.
pub const only_plain = `; if 0 > 1 {; at 0x100000000 * 0x100000000 * 0x100000000 * 0x100000000; }`

// Raises the time from nothing until there's an answer, and then does the same with the memory.
// Each answer has to be the one that there is with no limit. Returns whether both had to be raised.
pub fn check_rising_limits<T: Equal>(edit rng: Rng, answer_within: fn(Budget) -> T?) -> Bool {
  expected = answer_within(Budget.unlimited())
  expect expected is not none

  var were_raised = true
  for is_time in [true, false] {
    var amount = 0
    loop {
      budget = if is_time { Budget(1000 * amount, 1 << 40) } else { Budget(1 << 60, amount) }
      if answer_within(budget) is some(answer) {
        expect expected == answer
        break
      }

      amount += 100 + amount / 2 + rng.below(amount + 1)
    }

    were_raised &= amount > 0
  }

  were_raised
}
