import ./helpers { layout_of }

// Adds up the tail of the table t, with every name as 5. That a tail loses no original is tested in
// sweep.tests.
fn tail_size(source: Str) -> i128? {
  records = "repeat \{; from t \{; u8 e; }; u8 a; }"
  layout = layout_of("u8 n; {source.replace("RECORDS", records)}")
  guess_at = layout.instructions.find_where(it => it.operation is :guess(_)) else panic("a guess")
  var total: i128 = 0
  for size in try find(layout, guess_at) {
    total += size.value(List.filled(layout.register_count, i128(5)))
  }

  total
}

test tail_size {
  `RECORDS; table t 4 * n`                               => 20
  `RECORDS; u8 b; table t n; u32le c; bytes x n; at c`   => 14
  `set n = n + 1; RECORDS; table t n`                    => 5
  `RECORDS; from u {; u8 f; }; table t n; table u 1`     => 6
  `RECORDS; u8 m; table t m`                             => none
  `RECORDS; table t n; set n = 1; bytes x n`             => none
  `repeat {; u8 b; set n = n + 1; RECORDS; }; table t n` => none
  `RECORDS; table t n; bytes x here % 4`                 => none
  `RECORDS; table t n; bytes x until 0`                  => none
  `RECORDS; table t n; if n > 1 {; u8 b; }`              => none
  `RECORDS; table t n; repeat n {; u8 b; }`              => none
}
