import ./helpers { layout_of }
import ./liveness

// That a forecast loses no original is tested in sweep.tests.
fn forecast_of(source: Str, damaged: Str, take effort: Int = 1000) -> Span? {
  layout = layout_of(source)
  series = Series.of(layout, liveness.live_registers(layout)) else panic("there's a series")
  registers = List.filled(layout.register_count, i128(0))
  bytes_left(series, Lattice(damaged, :crlf_to_lf), registers, edit effort)
}

test "a forecast is empty if the file can't have that many bytes, or those" {
  (damaged, fits) = each(("aa\naa", true), ("a\naaaa", true), ("a\na", false), ("b\naaaa", false))
  expect forecast_of(`repeat 3 {; bytes x 2 in 10, 13, 97; }`, damaged)
    == if fits { Span.only(6) } else { spans.empty }
}

test "one that runs out of effort says nothing" {
  effort = each(0..30)
  found = forecast_of(`repeat 3 {; bytes x 2; }`, "aa\naa", effort)
  expect found is none or (effort > 10 and found == Span.only(6))
}
