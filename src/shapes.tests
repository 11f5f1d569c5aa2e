import ./helpers { layout_of }

fn has_running_count(source: Str) -> Bool {
  running_count(layout_of("u8 n; let k = n; {source}")) is not none
}

test has_running_count {
  `repeat {; u8 a; set k = k + 1; }; check k == n`            => true
  `repeat {; u8 a; if a > 0 {; set k = k - 1; }; }; check 0 == k` => true
  `repeat {; u8 a; set k = 1 + k; }; check k == n`            => true
  `repeat {; u8 a; set k = k + 2; }; check k == n`            => false
  `repeat {; u8 a; set k = k + 1; }; check k <= n`            => false
  `repeat {; u8 a; set k = k + 1; }; at k`                    => false
  `repeat {; u8 a; set k = k + 1; }; if n > 0 {; check k == n; }` => false
  `repeat {; bytes x k; u8 a; set k = k + 1; }; check k == n` => false
  `repeat {; u8 a; set k = a; set k = k + 1; }; check k == n` => false
  `repeat {; u8 a; set k = k + 1; }; check k == n; check k == 3` => false
  `repeat n {; u8 a; }`                                       => false
}

fn longest_chunk(source: Str) -> List<i128> {
  chunk_lengths(layout_of(source), most_bytes: 100).values()
}

test longest_chunk {
  `u8 n; repeat until here + n {; u8 a; }`                    => [100]
  `u8 n; let end = here + n - 4; repeat 2 {; u8 a; }; at end` => [104]
  `u8 n; repeat until 200 - n {; u8 a; }`                     => []
  `u8 n; set n = n - 9; repeat until n {; u8 a; }`            => []
  `u8 n; if n < 9 {; repeat until n {; u8 a; }; }`            => []
}
