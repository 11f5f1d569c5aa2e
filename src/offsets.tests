// Returns the union of some short spans, and a list of its members.
fn make(edit pool: Pool, parts: [(u8, u8)]) -> (Offsets, List<Int>) {
  var set = empty, members = Set<Int>()
  for (low, more) in parts {
    span = Span { low, high: Int(low) + Int(more % 5) * more % 80 }
    set = pool.union(set, Offsets.of(span))
    for offset in span.low..=span.high { members.add(offset) }
  }

  (set, members.keys().sorted())
}

fn check(pool: Pool, set: Offsets, members: [Int]) {
  expect List.filled_by(500, i => i - 70).filter(offset => pool.has(set, offset)) == members
  if members.is_empty() {
    expect set.is_empty()
  } else {
    expect members.first() == Int(set.low) and members.last() == Int(set.high)
  }
}

test "sets agree with lists" (a: List<(u8, u8)>, b: List<(u8, u8)>, shift: u8, drawn_slack: u8) {
  var pool = Pool()
  (first, xs) = make(edit pool, a.first_items(6))
  (unshifted, zs) = make(edit pool, b.first_items(6))
  (second, ys) = (unshifted.plus(Int(shift % 64) - 32), zs.map(z => z + shift % 64 - 32))
  slack = Int(drawn_slack % 20)

  either = pool.union(first, second)
  both = pool.overlap(first, second)
  wide = pool.widen(first, slack)
  check(pool, either, Set.of(xs + ys).keys().sorted())
  check(pool, both, xs.filter(x => ys.has(x)))
  check(pool, wide, Set.of(xs.flat_map(x => List.filled_by(slack + 1, i => x + i))).keys().sorted())

  var shifts = List<Int>()
  pool.each_shift(first, second, slack, span => for i in span.low..=span.high { shifts.push(i) })
  targets = Set.of(ys)
  expect shifts == List.filled_by(slack + 1, i => i).filter(i => xs.any(x => targets.has(x + i)))
}

test "a set with no gaps takes no memory, however it was made" {
  var pool = Pool()
  gapped = pool.union(Offsets.of(Span.only(0)), Offsets.of(Span.only(1000)))
  before = pool.word_count()
  expect pool.union(gapped, Offsets.of(Span { low: 1, high: 999 })).span().high == 1000
  expect pool.word_count() == before
}
