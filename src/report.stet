// Words the outcome for the person who ran the command.
import ./doubts
import ./endings { Endings }
import ./layouts { Layout }
import ./repairs { Fit, Misfit, Spot }
import ./transfers { Transfer }
import ./verdicts { Unsettled, Verdict }

// Passes the report to `add`, a part at a time. Returns the spots that it has listed.
pub fn write<E>(verdict: Verdict, layout: Layout, add: fn([u8]) fails E) -> ProofOnly<List<Spot>> {
  claim if succeeds { verdict.repair.lists_doubts(result) }

  add(summary(verdict))
  if not verdict.repair.fit.has_doubts() { return proof_only([]) }

  add("\n")
  doubts.write(verdict.repair, layout, add)
}

// Whether some lines begin with a fit's transfer, and end with the counts of its spots.
pub spec fn sums_up(lines: [u8], fit: Fit) -> Bool {
  "transfer: {fit.transfer.label()}\n".bytes.is_prefix_of(lines)
    and lines.ends_with(true_counts(fit))
}

spec fn true_counts(fit: Fit) -> [u8] {
  spots = fit.findings.possible
  certain = (fit.undecided else spots).count(readings => not readings.leaves_doubt())
  in_doubt = spots.count(readings => readings.leaves_doubt())
  changed = fit.findings.picks.count(pick => pick != fit.transfer.target)
  first = "suspect spots: {spots.size} ({certain} certain, "
  last = "{in_doubt} in doubt)\nspots changed: {changed}\n"
  undecided = fit.undecided else return first.bytes + last.bytes
  settled = range_list(0, spots.size).count(spot => is_settled(undecided, spots, spot))
  first.bytes + "{settled} settled, ".bytes + last.bytes
}

// Whether a spot has several readings without the decisions, and not with them.
spec fn is_settled(undecided: [Endings], decided: [Endings], spot: Int) -> Bool {
  undecided.get(spot) is some(before)
    and decided.get(spot) is some(after)
    and before.leaves_doubt()
    and not after.leaves_doubt()
}

fn summary(verdict: Verdict) -> Text {
  claim sums_up(result, verdict.repair.fit)

  fit = verdict.repair.fit
  others = verdict.fitting.filter(fitting => fitting != fit.transfer)
  also = if others.is_empty() { "" } else { "also fits: {labels(others)}\n" }
  "transfer: {fit.transfer.label()}\n" + also + counts(fit)
}

fn counts(fit: Fit) -> Text {
  claim result.bytes == true_counts(fit)

  spots = fit.findings.possible[..]
  in_doubt = endings.count_in_doubt(spots)
  certain = if fit.undecided is some(undecided) {
    undecided.size - endings.count_in_doubt(undecided)
  } else {
    spots.size - in_doubt
  }

  changed = fit.findings.picks.count(pick => pick != fit.transfer.target)
  first = "suspect spots: {spots.size} ({certain} certain, "
  last = "{in_doubt} in doubt)\nspots changed: {changed}\n"
  undecided = fit.undecided else return first + last
  first + "{count_settled(undecided, spots)} settled, " + last
}

fn count_settled(undecided: [Endings], decided: [Endings]) -> Int {
  claim result == range_list(0, decided.size).count(spot => is_settled(undecided, decided, spot))

  var count = 0
  for spot, readings in decided {
    if undecided[spot].has_several() and not readings.has_several() { count += 1 }
  }

  count
}

fn labels(transfers: [Transfer]) -> Text { transfers.map(transfer => transfer.label()).join(", ") }

pub fn explain(unsettled: Unsettled) -> Text {
  match unsettled {
    :none_fits(misfits) => {
      var text = "no repair fits the layout"
      for (transfer, misfit) in misfits {
        text.add("\n  {transfer.label()}: {explain_misfit(misfit)}")
      }

      text
    }
    :disagreement(fitting) =>
      "these transfers give different repairs, so choose one with --transfer: {labels(fitting)}"
  }
}

pub fn explain_limit(transfer: Transfer) -> Text {
  "gave up while trying {transfer.label()}, at the limit on searching\n"
    + "  give the layout more allowed values, above all for text and lengths, or use --no-limit"
}

fn explain_misfit(misfit: Misfit) -> Text {
  match misfit {
    :stray_ending(offset, ending) => "it would have replaced the {ending.label} at byte {offset}"
    :line_fails(offset, line) =>
      "the furthest reading fails line {line} of the layout at byte {offset}"
    :bytes_left_over(offset) => "the layout ends at byte {offset}, but the file goes on"
    :unlocated => "no reading fits, and it would take too long to find how far they get"
  }
}
