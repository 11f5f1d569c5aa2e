import ./helpers { layout_of }
import ./liveness

// Returns the line at which the series starts. That a forecast loses no original is tested in
// sweep.tests.
fn first_line(source: Str) -> Int? {
  layout = layout_of(source)
  series = try Series.of(layout, liveness.live_registers(layout))
  layout.instructions[series.start].line
}

test first_line {
  `u8 a; u8 b; bytes x a; bytes y b`                              => 3
  `u8 a; u8 b; magic 1; bytes x a; bytes y b; u8 c; check c == a` => 4
  `u8 a; bytes x a; u8 b; bytes y b`                              => none
  `u8 a; bytes x a; bytes y a; bytes z until 0`                   => none
  `u8 a; if a > 1 {; u8 b; bytes x b; }; bytes y a; bytes z a`    => 6
  `u8 n; repeat n {; bytes x 8; }`                                => 2
  `repeat {; bytes x 8; }`                                        => none
  `u8 n; table t n; repeat {; from t {; u8 k; }; bytes x k; }`    => 3
  `u8 n; table t n; repeat n {; from t {; u8 k; }; u8 a; bytes x k; }` => none
  `u8 n; repeat n {; from t {; u8 k; }; bytes x k; }; table t n`  => none
}
