// Words the outcome for the person who ran the command.
import unicode
import ./layouts { Layout }
import ./repairs { Misfit, Repair, Spot }

const context_size = 24

pub fn summary(repair: Repair, layout: Layout) -> Text {
  doubts = repair.spots.filter(spot => spot.is_in_doubt())
  certain = repair.spots.size - doubts.size
  changed = repair.spots.count(spot => spot.written != repair.transfer.target)

  var text = "transfer: {repair.transfer.label()}\n"
  text.add("suspect spots: {repair.spots.size} ({certain} certain, {doubts.size} in doubt)\n")
  text.add("spots changed: {changed}\n")
  if doubts.is_empty() { return text }

  var rows: List<List<Text>> = [
    ["damaged at", "repaired at", "wrote", "could be", "field", "after"],
  ]
  for spot in doubts { rows.push(doubt_row(spot, repair, layout)) }
  "{text}\n{unicode.format_table(rows, [:right, :right])}"
}

fn doubt_row(spot: Spot, repair: Repair, layout: Layout) -> List<Text> {
  others = spot.possible.list().filter(reading => reading != spot.written)
  instruction = layout.instructions[spot.instruction]
  context = repair.bytes[..spot.repaired_offset].last_items(context_size)
  [
    "{spot.damaged_offset}",
    "{spot.repaired_offset}",
    spot.written.label,
    others.map(reading => reading.label).join(" or "),
    "{instruction.field} (line {instruction.line})",
    context.map(byte => if byte is ' '..='~' { byte } else { '.' }).utf8_lossy(),
  ]
}

pub fn explain(misfit: Misfit) -> Text {
  match misfit {
    :stray_ending(offset, ending) => "it would have replaced the {ending.label} at byte {offset}"
    :line_fails(offset, line) =>
      "the furthest reading fails line {line} of the layout at byte {offset}"
    :bytes_left_over(offset) => "the layout ends at byte {offset}, but the file goes on"
  }
}
