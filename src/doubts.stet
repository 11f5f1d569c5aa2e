// Lays out the table of spots in doubt, which can have a row for most turns of an interview.
import ./endings { Ending, Endings }
import ./layouts { Layout }
import ./repairs { Repair, Spot }

const context_size = 24
const gap = "  "

// This many pieces of the repair have their rows in memory at once.
const batch_size = 16

// The widths of the two columns of offsets, and the padded text of the cells that recur.
type Table {
  damaged_width: Size,
  repaired_width: Size,
  heading: Text,
  readings: List<Text>,  // The third and fourth columns, by `readings_key`.
  fields: List<Text>,    // The fifth, by instruction.
}

// The rows of one piece of the repair, and the spots that they were made from.
type Part { rows: List<u8> = [], spots: ProofOnly<List<Spot>> = proof_only([]) }

// Passes the table to `add`, a part at a time. Returns the spots of the rows that it has passed.
pub fn write<E>(repair: Repair, layout: Layout, add: fn([u8]) fails E) -> ProofOnly<List<Spot>> {
  claim if succeeds { repair.lists_doubts(result) }

  table = Table(repair, layout)
  add(table.heading)
  var parts = List.filled(batch_size, Part {}), first = 0
  spec var listed = List<Spot>()
  while first < repair.piece_count() {
    // The rows that have been passed so far are those of the earlier pieces.
    invariant repair.has_doubts_at(listed, 0, first)

    parts.truncate(repair.piece_count() - first)
    parts.parallel_each((index, edit part) => table.fill(repair, first + index, edit part))
    for index, part in parts {
      invariant repair.has_doubts_at(listed, 0, first + index)

      add(part.rows)
      proof repair.joins_doubts(listed, part.spots, first + index)
      spec listed += part.spots
    }

    first += parts.size
  }

  proof_only(listed)
}

fn readings_key(written: Ending, possible: Endings) -> Int { 3 * possible.number() + Int(written) }

fn Table.new(repair: Repair, layout: Layout) -> Table {
  // Only the cells that are in some row count toward a column's width.
  findings = repair.fit.findings
  var has_readings = [false; 24], has_field = List.filled(layout.instructions.size, false)
  var last_piece = 0
  for piece in 0..repair.piece_count() {
    if repair.doubt_count(piece) == 0 { continue }

    last_piece = piece
    for spot in repair.first_spot(piece)..repair.first_spot(piece + 1) {
      possible = findings.possible[spot]
      has_readings[readings_key(findings.picks[spot], possible)] = true
      has_field[findings.instructions[spot]] |= possible.has_several()
    }
  }

  var others = List<Text>.filled(has_readings.size, "")
  for possible in Endings.all().filter(set => set.has_several()) {
    for written in possible.list() {
      key = readings_key(written, possible)
      labels = possible.list().filter(reading => reading != written).map(reading => reading.label)
      if has_readings[key] { others[key] = labels.join(" or ") }
    }
  }

  fields = List.filled_by(has_field.size, at => {
    instruction = layout.instructions[at]
    if has_field[at] { "{instruction.field} (line {instruction.line})" } else { "" }
  })

  last = repair.doubts_in(last_piece).last() else panic("a table has a doubt")
  damaged_at = "damaged at".pad_start("{last.damaged_offset}".size)
  repaired_at = "repaired at".pad_start("{last.repaired_offset}".size)
  could_be = "could be".pad_end(widest(others))
  field = "field".pad_end(widest(fields))
  Table {
    damaged_width: damaged_at.size,
    repaired_width: repaired_at.size,
    heading: "{damaged_at}{gap}{repaired_at}{gap}wrote{gap}{could_be}{gap}{field}{gap}after\n",
    readings: List.filled_by(others.size, key => {
      written = Ending.all[key % 3].label.pad_end("wrote".size)
      "{gap}{written}{gap}{others[key].pad_end(could_be.size)}{gap}"
    }),
    fields: fields.map(cell => cell.pad_end(field.size) + gap),
  }
}

fn widest(cells: [Text]) -> Size { cells.map(cell => cell.size).max() else 0 }

simd fn Table.fill(self, repair: Repair, piece: Int, edit part: Part) {
  claim repair.has_doubts_at(part.spots, piece, piece + 1)

  spots = repair.doubts_in(piece)
  @put_rows(spots, repair.bytes, edit part.rows)
  part.spots = proof_only(spots)
}

// Replaces `rows` with one for each spot.
inline fn Table.put_rows(self, spots: [Spot], repaired: [u8], edit rows: List<u8>) {
  repaired_end = @damaged_width + gap.size + @repaired_width
  fields_start = repaired_end + @readings[0].size
  context_start = fields_start + @fields[0].size
  rows.grow_to(spots.size * (context_start + context_size + 1), ' ')
  var size = 0
  for spot in spots {
    edit row = rows[size..size + context_start + context_size + 1]
    put_right_aligned(edit row[..@damaged_width], spot.damaged_offset)
    put_right_aligned(edit row[@damaged_width..repaired_end], spot.repaired_offset)
    row[repaired_end..fields_start].copy_from(@readings[readings_key(spot.written, spot.possible)])
    row[fields_start..context_start].copy_from(@fields[spot.instruction])
    size += end_row(edit row, context_start, repaired[..spot.repaired_offset])
  }

  rows.truncate(size)
}

const eight_spaces: u64 = 0x2020_2020_2020_2020

// A column of offsets is wider than eight digits, which are enough for most files.
inline fn put_right_aligned(edit cell: [u8], number: Size) {
  if number >= 100_000_000 or cell.size > 16 { return put_long_number(edit cell, number) }

  // Each step halves the digits in each of the word's lanes, until there's one in each byte.
  fours = u64(number / 10_000) | (u64(number % 10_000) << 32)
  hundreds = ((fours * 10_486) >> 20) & 0x7f_0000_007f
  twos = hundreds | ((fours - 100 * hundreds) << 16)
  tens = ((twos * 103) >> 10) & 0x000f_000f_000f_000f
  digits = tens | ((twos - 10 * tens) << 8)
  leading_zeros = (digits | (1 << 56)).trailing_zeros() / 8
  cell.store_le64(0, eight_spaces)
  cell.store_le64(
    cell.size - 8,
    digits | eight_spaces | ((eight_spaces >> 1) <<% (8 * leading_zeros)),
  )
}

fn put_long_number(edit cell: [u8], number: Size) {
  cell.copy_from("{number}".pad_start(cell.size))
}

// Adds the last column, which shows the end of `before`, and returns the size of the row.
inline fn end_row(edit row: [u8], start: Size, before: [u8]) -> Size {
  var end = start + min(before.size, context_size)
  if before.size >= context_size {
    latest = before[before.size - context_size..]
    edit context = row[start..start + context_size]
    for k in 0..context_size { context[k] = shown(latest[k]) }
  } else {
    for index, byte in before { row[start + index] = shown(byte) }

    // No row ends in padding.
    while before.is_empty() and row[end - 1] == ' ' { end -= 1 }
  }

  row[end] = '\n'
  end + 1
}

inline fn shown(byte: u8) -> u8 {
  if byte is ' '..='~' { byte } else { '.' }
}
