import ./helpers { layout_of }

// That an outline loses no original is tested in sweep.tests.
fn chunk_count(source: Str) -> Int {
  outline = Outline.of(layout_of("u8 k; {source}")) else return 0
  outline.chunks.size
}

test chunk_count {
  `repeat until k {; u8 n; bytes x n; }`                                     => 0
  `repeat {; u8 e; repeat until e {; u8 n; bytes x n; }; }`                  => 1
  `repeat {; u8 e; repeat k {; u8 n; bytes x n; }; at e; }`                  => 1
  `repeat {; u8 e; repeat k {; u8 n; bytes x n; }; }`                        => 0
  `repeat {; u8 e; repeat until e {; u8 n; bytes x n; set k = n; }; at k; }` => 0
  `repeat {; u8 e; repeat until e {; u8 n; bytes x n; set k = k - 1; }; }; check k == 0` => 1
  `repeat {; u8 e; repeat until e {; from t {; u8 n; }; bytes x n; }; }; table t k` => 0
}
