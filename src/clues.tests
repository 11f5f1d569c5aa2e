import ./helpers { layout_of }

// Returns the cells at which the table is tried, if the first record is at an offset.
fn starts(entry: Str, offset: Int, damaged: Str) -> List<Int> {
  layout = layout_of("from t \{; {entry}; }; at o; table t 9")
  guess_at = layout.instructions.find_where(it => it.operation is :guess(_)) else panic("a guess")
  clue = find(layout, guess_at)
  landmark = if clue is some(known) { known.landmark(offset) } else { no_landmark() }
  var cells = List<Int>()
  landmark.each_start(Lattice(damaged, :lf_to_crlf), Node { cell: 0 }, node => {
    cells.push_unique(node.cell)
  })

  cells
}

test starts {
  "u16le o", 0x6261, "xabxxab"          => [1, 5]
  "u16be o", 0x6261, "xabxbab"          => [4]
  "u8 time; u16le o", 0x6261, "xxxxabx" => [2, 3, 4]
  "u24le o", 0x62610a, "xx\r\nabx"      => [2, 4]
  "u8 o", 10, "x\r\n"                   => [0, 1, 3]
  "u8 a; let o = a * 2", 0x61, "xa"     => [0, 1, 2]
}
