fn marks_at(offsets: [Int], file_size: Size) -> Marks {
  var words = List.filled(word_count(file_size), u64(0))
  for offset in offsets { words[offset / 64] |= u64(1) << (offset % 64) }
  Marks(words)
}

test "marks agree with a list, on both sides of a block's end" (drawn: List<u8>, a: u8, b: u8) {
  base = block_size - 100
  offsets = Set.of(drawn.map(offset => base + offset)).keys().sorted()
  set = marks_at(offsets, base + 256)
  (from, limit) = (base + min(a, b), base + max(a, b) + 1)
  inside = offsets.filter(offset => from <= offset < limit)
  var visited = List<Int>()
  set.each(from, limit, offset => visited.push(offset))

  expect set.count == offsets.size and set.has(from) == offsets.has(from)
  expect set.rank(limit) == offsets.count(offset => offset < limit)
  expect set.next(from, limit) == (inside.first() else limit)
  expect visited == inside
}

test "a block can be full" {
  set = Marks(List.filled(2 * block_words, u64.max_value()))
  offset = each(block_size - 1, block_size, block_size + 65)
  expect set.rank(offset) == offset
}
