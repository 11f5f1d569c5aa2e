// Words the outcome for the person who ran the command.
import unicode
import ./layouts { Layout }
import ./repairs { Misfit, Repair, Spot }
import ./transfers { Transfer }
import ./verdicts { Unsettled, Verdict }

const context_size = 24

pub fn summary(verdict: Verdict, layout: Layout) -> Text {
  repair = verdict.repair
  others = verdict.fitting.filter(transfer => transfer != repair.fit.transfer)
  var doubts = List<Spot>()
  for piece in 0..repair.piece_count() {
    repair.each_spot(piece, spot => if spot.is_in_doubt() { doubts.push(spot) })
  }

  certain = repair.fit.spots.count - doubts.size
  changed = repair.fit.findings.picks.count(pick => pick != repair.fit.transfer.target)

  var text = "transfer: {repair.fit.transfer.label()}\n"
  if not others.is_empty() { text.add("also fits: {labels(others)}\n") }
  text.add("suspect spots: {repair.fit.spots.count} ({certain} certain, {doubts.size} in doubt)\n")
  text.add("spots changed: {changed}\n")
  if doubts.is_empty() { return text }

  var rows: List<List<Text>> = [
    ["damaged at", "repaired at", "wrote", "could be", "field", "after"],
  ]
  for spot in doubts { rows.push(doubt_row(spot, repair, layout)) }
  "{text}\n{unicode.format_table(rows, [:right, :right])}"
}

fn doubt_row(spot: Spot, repair: Repair, layout: Layout) -> List<Text> {
  others = spot.possible.list().filter(reading => reading != spot.written)
  instruction = layout.instructions[spot.instruction]
  context = repair.bytes[..spot.repaired_offset].last_items(context_size)
  [
    "{spot.damaged_offset}",
    "{spot.repaired_offset}",
    spot.written.label,
    others.map(reading => reading.label).join(" or "),
    "{instruction.field} (line {instruction.line})",
    context.map(byte => if byte is ' '..='~' { byte } else { '.' }).utf8_lossy(),
  ]
}

fn labels(transfers: [Transfer]) -> Text { transfers.map(transfer => transfer.label()).join(", ") }

pub fn explain(unsettled: Unsettled) -> Text {
  match unsettled {
    :none_fits(misfits) => {
      var text = "no repair fits the layout"
      for (transfer, misfit) in misfits {
        text.add("\n  {transfer.label()}: {explain_misfit(misfit)}")
      }

      text
    }
    :disagreement(fitting) =>
      "these transfers give different repairs, so choose one with --transfer: {labels(fitting)}"
  }
}

fn explain_misfit(misfit: Misfit) -> Text {
  match misfit {
    :stray_ending(offset, ending) => "it would have replaced the {ending.label} at byte {offset}"
    :line_fails(offset, line) =>
      "the furthest reading fails line {line} of the layout at byte {offset}"
    :bytes_left_over(offset) => "the layout ends at byte {offset}, but the file goes on"
  }
}
