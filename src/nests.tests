import ./helpers { layout_of }

// Returns the least that a round of each inner loop reads, or none if there's no nest.
fn least_rounds(record: Str) -> List<Int>? {
  source = "u8 k; repeat k \{; u8 c; {record}; }"
  nest = try Nest.of(layout_of(source))
  nest.body.filter_map(part => if part is :inner(inner) { some(inner.least_bytes) } else { none })
}

test least_rounds {
  `repeat c {; u32le t; u8 n; bytes x n; }`  => [5]
  `repeat c {; u8 a; if a > 1 {; u8 b; }; }` => [1]
  `check c < k; repeat c {; u8 a; }; repeat 2 {; u16le b; }` => [1, 2]
  `bytes x c`                                => none
  `repeat k {; u8 a; }`                      => none
  `repeat c {; u8 a; bytes x here % 3; }`    => none
  `let n = 1; repeat c {; u8 a; bytes x n; set n = a; }` => none
  `repeat c {; u8 a; repeat a {; u8 b; }; }` => none
}
