import ./brute_force { ShortFile }

test "no cut makes a wrong repair pass" (
  transfer: Transfer,
  first: ShortFile,
  second: ShortFile,
  other: ShortFile?,
) {
  original = (first + second).map(symbol => symbol.byte)
  head = brute_force.damage(first, transfer)
  damaged = head + brute_force.damage(other else second, transfer)
  cuts = [
    Cut { original: 0, damaged: 0 },
    Cut { original: first.size, damaged: head.size },
    Cut { original: original.size, damaged: damaged.size },
  ]
  is_right = transfer.apply(original) == damaged
  is_cut_safe = first.last() != :cr or second.is_empty()
  expect is_reproduced(transfer, original, damaged, cuts) == (is_right and is_cut_safe)
  expect is_reproduced(transfer, original, damaged, [cuts[0], cuts[2]]) == is_right
  if not second.is_empty() {
    expect not is_reproduced(transfer, original, damaged, cuts[..2])
  }
}
