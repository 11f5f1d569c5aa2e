import ./parser

fn has_running_count(source: Str) -> Bool {
  running_count(parser.parse("u8 n; let k = n; {source}".replace(";", "\n"))) is not none
}

test has_running_count {
  `repeat {; u8 a; set k = k + 1; }; check k == n`            => true
  `repeat {; u8 a; if a > 0 {; set k = k - 1; }; }; check 0 == k` => true
  `repeat {; u8 a; set k = k + 2; }; check k == n`            => false
  `repeat {; u8 a; set k = k + 1; }; check k <= n`            => false
  `repeat {; u8 a; set k = k + 1; }; at k`                    => false
  `repeat {; u8 a; set k = k + 1; }; if n > 0 {; check k == n; }` => false
  `repeat {; bytes x k; u8 a; set k = k + 1; }; check k == n` => false
  `repeat {; u8 a; set k = a; set k = k + 1; }; check k == n` => false
  `repeat {; u8 a; set k = k + 1; }; check k == n; check k == 3` => false
  `repeat n {; u8 a; }`                                       => false
}
