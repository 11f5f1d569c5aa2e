// Lays out the table of spots in doubt, which can have a row for most turns of an interview.
import ./endings { Ending, Endings }
import ./layouts { Layout }
import ./repairs { Repair, Spot }

const context_size = 24
const gap = "  "

// This many pieces of the repair have their rows in memory at once.
const batch_size = 16

// The widths of the two columns of offsets, and the padded text of the cells that recur.
type Table {
  damaged_width: Size,
  repaired_width: Size,
  heading: Text,
  readings: List<Text>,  // The third and fourth columns, by `readings_key`.
  fields: List<Text>,    // The fifth, by instruction.
}

// Passes the table to `add`, a part at a time.
pub fn write<E>(repair: Repair, layout: Layout, add: fn([u8]) fails E) {
  table = Table(repair, layout)
  add(table.heading)
  var parts = List.filled(min(batch_size, repair.piece_count()), List<u8>())
  for first in 0..repair.piece_count() by batch_size {
    parts.truncate(repair.piece_count() - first)
    parts.parallel_each((index, edit rows) => table.fill(repair, first + index, edit rows))
    for rows in parts { add(rows) }
  }
}

fn readings_key(written: Ending, possible: Endings) -> Int { 3 * possible.number() + Int(written) }

fn Table.new(repair: Repair, layout: Layout) -> Table {
  // Only the cells that are in some row count toward a column's width.
  findings = repair.fit.findings
  var has_readings = [false; 24], has_field = List.filled(layout.instructions.size, false)
  for spot, possible in findings.possible {
    has_readings[readings_key(findings.picks[spot], possible)] = true
    has_field[findings.instructions[spot]] |= possible.has_several()
  }

  var others = List<Text>.filled(has_readings.size, "")
  for possible in Endings.all().filter(set => set.has_several()) {
    for written in possible.list() {
      key = readings_key(written, possible)
      labels = possible.list().filter(reading => reading != written).map(reading => reading.label)
      if has_readings[key] { others[key] = labels.join(" or ") }
    }
  }

  fields = List.filled_by(has_field.size, at => {
    instruction = layout.instructions[at]
    if has_field[at] { "{instruction.field} (line {instruction.line})" } else { "" }
  })

  last = last_doubt(repair)
  damaged_at = "damaged at".pad_start("{last.damaged_offset}".size)
  repaired_at = "repaired at".pad_start("{last.repaired_offset}".size)
  could_be = "could be".pad_end(widest(others))
  field = "field".pad_end(widest(fields))
  Table {
    damaged_width: damaged_at.size,
    repaired_width: repaired_at.size,
    heading: "{damaged_at}{gap}{repaired_at}{gap}wrote{gap}{could_be}{gap}{field}{gap}after\n",
    readings: List.filled_by(others.size, key => {
      written = Ending.all[key % 3].label.pad_end("wrote".size)
      "{gap}{written}{gap}{others[key].pad_end(could_be.size)}{gap}"
    }),
    fields: fields.map(cell => cell.pad_end(field.size) + gap),
  }
}

fn widest(cells: [Text]) -> Size { cells.map(cell => cell.size).max() else 0 }

fn last_doubt(repair: Repair) -> Spot {
  var last: Spot? = none
  for piece in reverse 0..repair.piece_count() {
    repair.each_spot(piece, spot => if spot.is_in_doubt() { last = spot })
    if last is some(spot) { return spot }
  }

  panic("a table has a doubt")
}

// Replaces `rows` with those of one piece of the repair.
simd fn Table.fill(self, repair: Repair, piece: Int, edit rows: List<u8>) {
  offsets_width = @damaged_width + gap.size + @repaired_width
  rows.clear()
  repair.each_spot(piece, spot => if spot.is_in_doubt() {
    start = rows.size
    rows.grow_by(offsets_width, ' ')
    end_with_digits(edit rows[start..start + @damaged_width], spot.damaged_offset)
    end_with_digits(edit rows[start..], spot.repaired_offset)
    rows.extend(@readings[readings_key(spot.written, spot.possible)])
    rows.extend(@fields[spot.instruction])
    add_context(edit rows, repair.bytes[..spot.repaired_offset])
    rows.push('\n')
  })
}

inline fn end_with_digits(edit cell: [u8], number: Size) {
  var rest = u64(number), at = cell.size
  loop {
    at -= 1
    cell[at] = '0' + u8(rest % 10)
    rest /= 10
    if rest == 0 { break }
  }
}

inline fn add_context(edit rows: List<u8>, before: [u8]) {
  if before.size < context_size {
    for byte in before { rows.push(shown(byte)) }

    // No row ends in padding.
    while before.is_empty() and rows.last() == ' ' { rows.pop() }
    return
  }

  latest = before[before.size - context_size..]
  var context = [u8(0); context_size]
  for k in 0..context_size { context[k] = shown(latest[k]) }
  rows.extend(context)
}

fn shown(byte: u8) -> u8 {
  if byte is ' '..='~' { byte } else { '.' }
}
