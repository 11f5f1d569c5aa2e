// Words the outcome for the person who ran the command.
import ./doubts
import ./endings
import ./layouts { Layout }
import ./repairs { Fit, Misfit }
import ./transfers { Transfer }
import ./verdicts { Unsettled, Verdict }

// Passes the report to `add`, a part at a time.
pub fn write<E>(verdict: Verdict, layout: Layout, add: fn([u8]) fails E) {
  add(summary(verdict))
  if verdict.repair.fit.has_doubts() { doubts.write(verdict.repair, layout, add) }
}

pub spec fn names_transfer(report: [u8], transfer: Transfer) -> Bool {
  "transfer: {transfer.label()}\n".bytes.is_prefix_of(report)
}

// Returns all that comes before the table of doubts.
fn summary(verdict: Verdict) -> Text {
  claim names_transfer(result, verdict.repair.fit.transfer)

  Fit { transfer, spots, findings } = verdict.repair.fit
  others = verdict.fitting.filter(fitting => fitting != transfer)
  in_doubt = endings.count_in_doubt(findings.possible)
  changed = findings.picks.count(pick => pick != transfer.target)

  var text = "transfer: {transfer.label()}\n"
  if not others.is_empty() { text.add("also fits: {labels(others)}\n") }
  text.add("suspect spots: {spots.count} ({spots.count - in_doubt} certain, {in_doubt} in doubt)\n")
  text.add("spots changed: {changed}\n")
  if in_doubt > 0 { text.add("\n") }
  text
}

fn labels(transfers: [Transfer]) -> Text { transfers.map(transfer => transfer.label()).join(", ") }

pub fn explain(unsettled: Unsettled) -> Text {
  match unsettled {
    :none_fits(misfits) => {
      var text = "no repair fits the layout"
      for (transfer, misfit) in misfits {
        text.add("\n  {transfer.label()}: {explain_misfit(misfit)}")
      }

      text
    }
    :disagreement(fitting) =>
      "these transfers give different repairs, so choose one with --transfer: {labels(fitting)}"
  }
}

fn explain_misfit(misfit: Misfit) -> Text {
  match misfit {
    :stray_ending(offset, ending) => "it would have replaced the {ending.label} at byte {offset}"
    :line_fails(offset, line) =>
      "the furthest reading fails line {line} of the layout at byte {offset}"
    :bytes_left_over(offset) => "the layout ends at byte {offset}, but the file goes on"
  }
}
