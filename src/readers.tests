import ./agreements
import ./brute_force { ShortFile }
import ./decisions { Decision }
import ./endings { Ending }
import ./helpers { layout_of }

// `choices` has a line of the layout and an offset for each choice, in order.
fn is_confirmed(source: Str, file: Str, choices: [(Int, Size)]) -> Bool {
  layout = layout_of(source)
  route = layout.instructions.map(instruction => {
    if instruction.operation is not :repeat(_) | :guess(_) { return [] }
    choices.filter(((line, _)) => line == instruction.line).map(((_, at)) => at).reversed()
  })

  confirms(layout, file, route)
}

test is_confirmed {
  `u16be n; bytes x n in 97..98`, "\0\u{2}ab", []                          => true
  `u16le n; bytes x n in 97..98`, "\0\u{2}ab", []                          => false
  `u16be n; bytes x n in 97`, "\0\u{2}ab", []                              => false
  `u16be n; bytes x n - 3`, "\0\u{2}ab", []                                => false
  `u16be n in 3; bytes x 2`, "\0\u{2}ab", []                               => false
  `u16be n; u8 a`, "\0\u{2}ab", []                                         => false
  `bytes x until 98; at 4`, "\0\u{2}ab", []                                => true
  `bytes x until 99`, "\0\u{2}ab", []                                      => false
  `u8 a; if a > 0 {; u8 b; }; bytes x until eof in 2..98`, "\0\u{2}ab", [] => true
  `u64le n; at n * n * n`, "abcdefgh", []                                  => false
  `repeat 3 {; u8 a; }`, "abc", []                                         => true
  `repeat {; u8 a; }; u8 z`, "abc", [(1, 2)]                               => true
  `repeat {; u8 a; }; u8 z`, "abc", [(1, 1)]                               => false
  `repeat {; u8 a; }; u8 z`, "abc", []                                     => false
  `from t {; u8 n; }; bytes x n; table t 1`, "ab\u{2}", [(1, 2)]           => true
  `from t {; u8 n; }; bytes x n; table t 1`, "\u{2}b\u{2}", [(1, 0)]       => false
  `table t 2; repeat {; from t {; u8 n; }; }`, "ab", [(2, 2)]              => true
  `table t 2; repeat {; from t {; u8 n; }; }`, "ab", [(2, 1)]              => false
}

test "a field is kept to the endings that are named for it" (file: ShortFile, only: List<Ending>) {
  source = each("u8 a; bytes x 3", "bytes a 1; bytes x until 10", "u8 x; bytes x until 98")
  plain = layout_of("{source}; bytes rest until eof")
  made = only.first_items(2).map(ending => Decision { line: 1, subject: :field("x"), ending })
  layout = agreements.narrowed(plain, made)

  bytes = concat(["\r", file.map(symbol => symbol.byte), "\nb"])
  route = List.filled(layout.instructions.size, List<Size>())
  text = if source.ends_with("3") {
    bytes[1..].first_items(3)
  } else {
    bytes[1..].cut(if source.ends_with("10") { '\n' } else { 'b' }).0
  }

  agrees = only.first_items(2).all(ending => brute_force.has_only(text, ending))
  expect confirms(layout, bytes, route) == (confirms(plain, bytes, route) and agrees)
}
