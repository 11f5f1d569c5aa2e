import random
import unicode
import ./formats { Format }
import ./helpers { layout_of }
import ./transfers { Transfer }

// Makes the table a cell at a time.
fn plain_table(repair: Repair, layout: Layout) -> Text {
  var rows: List<List<Text>> = [
    ["damaged at", "repaired at", "wrote", "could be", "field", "after"],
  ]
  for piece in 0..repair.piece_count() {
    repair.each_spot(piece, spot => if spot.is_in_doubt() {
      rows.push(plain_row(spot, repair, layout))
    })
  }

  unicode.format_table(rows, [:right, :right])
}

fn plain_row(spot: Spot, repair: Repair, layout: Layout) -> List<Text> {
  others = spot.possible.list().filter(reading => reading != spot.written)
  instruction = layout.instructions[spot.instruction]
  context = repair.bytes[..spot.repaired_offset].last_items(24)
  [
    "{spot.damaged_offset}",
    "{spot.repaired_offset}",
    spot.written.label,
    others.map(reading => reading.label).join(" or "),
    "{instruction.field} (line {instruction.line})",
    context.map(byte => if byte is ' '..='~' { byte } else { '.' }).utf8_lossy(),
  ]
}

fn check_table(source: Str, original: [u8], transfer: Transfer) {
  layout = layout_of(source)
  damaged = transfer.apply(original)
  repair = Repair(repairs.find_fit(layout, damaged, transfer), damaged, piece_size: 2)
  if not repair.fit.has_doubts() { return }

  var table = List<u8>()
  _ = write(repair, layout, part => table.extend(part))
  expect table.utf8_lossy() == plain_table(repair, layout)
}

test "the table is the one that a cell at a time gives" (
  seed: u64,
  transfer: Transfer,
  lines: List<List<u8>>,
) {
  var rng = random.new(seed)
  for format in Format.all {
    check_table(format.source, format.sample(edit rng), transfer)
  }

  check_table("bytes text until eof", concat([lines.join("\n"), " ".repeat(40), "\n"]), transfer)
}

test "an offset is written as it's printed" (drawn: u64, shift: u8, extra: u8) {
  number = Int(drawn >> (8 + shift % 56))
  var cell = List.filled(max(10, "{number}".size) + extra % 10, u8('x'))
  put_right_aligned(edit cell, number)
  expect cell.utf8_lossy() == "{number}".pad_start(cell.size)
}
