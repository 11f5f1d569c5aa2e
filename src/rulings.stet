// Narrows a verdict to the originals that agree with an archivist's decisions.
//
// The same searches run again. A decision on a field narrows the layout, and one on a spot narrows
// the lattice. So does all that the first searches ruled out, which leaves few misreadings to try.
import ./agreements
import ./budgets { Budget }
import ./decisions { Decision }
import ./endings { Endings }
import ./findings { Findings }
import ./layouts { Layout }
import ./meanings
import ./repairs { Fit, Repair }
import ./schedules { CutShort }
import ./transfers { Transfer, transferred }
import ./verdicts { Verdict }

// No original agrees with the decision on this line and all those above it.
pub data Clash { line: Int }

// `undecided` has the pooled readings that there are with no decisions.
data Inquiry { layout: read Layout, damaged: [u8], undecided: read Fit, decisions: [Decision] }

pub fn decide(take verdict: Verdict, layout: Layout, decisions: [Decision]) -> Verdict uses Log {
  claim if succeeds {
    first = old verdict.repair
    result.repair.reproduces(transferred(first.fit.transfer, first.bytes))
      and result.repair.fit.undecided == first.fit.findings.possible
  }

  claim if succeeds { (old verdict).fitting.has(result.repair.fit.transfer) }
  claim if succeeds { result.repair.fit.findings.allows_picks() }
  claim if succeeds { meanings.fits(layout, result.repair.bytes) }
  claim if succeeds { agreements.agrees(result.repair, layout, decisions) }

  // It gives up if any search does, and only finished ones can make a clash.
  claim (fails CutShort) == (verdicts.find_fits failed CutShort)
  claim if fails Clash(clash) {
    any at, decision in decisions {
      decision.line == clash.line
        and was_found(at + 1, leaves_none: true)
        and (at == 0 or was_found(at, leaves_none: false))
    }
  }

  // The first repair took over the damaged file's memory.
  damaged = verdict.repair.fit.transfer.apply(verdict.repair.bytes)
  undecided = (take verdict.repair).into_fit()
  inquiry = Inquiry { layout, damaged, undecided, decisions }
  var budget = copy verdict.budget

  candidates = verdict.fitting.filter(transfer => transfer.target == undecided.transfer.target)
  var found = inquiry.fits_after(decisions.size, candidates, edit budget)
  if found.is_empty() {
    fail Clash { line: decisions[inquiry.first_clash(candidates, edit budget)].line }
  }

  agreeing = found.map(fit => fit.transfer)
  var chosen = verdicts.pool(edit found)
  found.clear()
  narrow = agreements.narrowed(layout, decisions)
  is_kept = inquiry.keep_guesses(narrow, edit chosen, edit budget)

  // A transfer that writes another ending allows no original but the first repair.
  fitting = verdict.fitting.filter(transfer => {
    if candidates.has(transfer) { agreeing.has(transfer) } else { is_kept }
  })

  chosen.undecided = undecided.findings.possible
  if not chosen.findings.is_consistent() { panic("a spot lacks the reading that's picked for it") }
  if not agreements.confirms_spots(chosen, decisions) { panic("a spot goes against its decision") }
  repair = Repair(chosen, damaged)
  if not repair.is_confirmed(narrow) {
    panic("the repair doesn't fit the layout and the decisions")
  }

  proof agreements.narrowing_agrees(narrow, layout, repair.bytes, decisions)
  Verdict { repair, fitting, budget }
}

// Whether the searches have found that the first few decisions leave some original, or leave none.
spec fn was_found(count: Int, leaves_none: Bool) -> Bool {
  any Inquiry.fits_after(_, tried, _, _) returned found {
    tried == count and found.is_empty() == leaves_none
  }
}

// Returns the candidates that have an original which agrees with the first few decisions.
fn Inquiry.fits_after(self, count: Size, candidates: [Transfer], edit budget: Budget) -> List<Fit> {
  // Nothing is kept from the search but what's been ruled out already, or goes against a decision.
  claim before Inquiry.fits_within(_, narrow, left, _, _) {
    agreements.narrows(narrow, @layout, @decisions[..count])
      and agreements.leaves(left, @undecided, @decisions[..count])
  }

  made = @decisions[..count]
  allowed = agreements.readings_left(@undecided, made)
  @fits_within(agreements.narrowed(@layout, made), allowed, candidates, edit budget)
}

// Returns the candidates that have an original which fits a narrowed layout, and has only the
// allowed readings.
fn Inquiry.fits_within(
  self,
  narrow: Layout,
  allowed: [Endings],
  candidates: [Transfer],
  edit budget: Budget,
) -> List<Fit> {
  claim before verdicts.find_fits(layout, damaged, tried, readings, _, _) {
    identical(layout, narrow)
      and damaged == @damaged
      and tried == candidates
      and readings == allowed
  }

  claim if succeeds and not allowed.any(readings => readings.is_empty()) {
    any verdicts.find_fits(_, _, _, _, _, _) returned found { identical(found, result) }
  }

  if allowed.any(readings => readings.is_empty()) { return [] }

  // Of all that the earlier searches found, at most two fits are still in memory.
  budget.keep_only(
    @damaged.size + 2 * @undecided.memory() + allowed.size + decisions.memory(@decisions)
  )

  var misfits = Map<Transfer, repairs.Misfit>()
  verdicts.find_fits(narrow, @damaged, candidates, allowed, edit misfits, edit budget)
}

// Returns the position of the first decision that leaves no original. One of them has to.
fn Inquiry.first_clash(self, take candidates: List<Transfer>, edit budget: Budget) -> Size {
  claim if succeeds {
    (result == 0 or was_found(result, leaves_none: false))
      and (result + 1 >= @decisions.size or was_found(result + 1, leaves_none: true))
  }

  // So many decisions are known to leave an original, and so many to leave none.
  var agreeing = 0, clashing = @decisions.size
  while clashing - agreeing > 1 {
    invariant agreeing == 0 or was_found(agreeing, leaves_none: false)
    invariant clashing == @decisions.size or was_found(clashing, leaves_none: true)

    middle = agreeing + (clashing - agreeing) / 2
    found = @fits_after(middle, candidates, edit budget)
    if found.is_empty() {
      clashing = middle
    } else {
      (agreeing, candidates) = (middle, found.map(fit => fit.transfer))
    }
  }

  agreeing
}

// Picks the first repair again if it agrees with the decisions, and returns whether it does. That
// takes a search, since the layout may have several ways to read it.
fn Inquiry.keep_guesses(self, narrow: Layout, edit chosen: Fit, edit budget: Budget) -> Bool {
  guesses = @undecided.findings.picks[..]
  if chosen.transfer != @undecided.transfer { return false }
  if chosen.findings.picks == guesses { return true }

  var allowed = copy chosen.findings.possible
  for spot, edit readings in allowed { readings.keep_only(guesses[spot]) }
  var found = @fits_within(narrow, allowed, [chosen.transfer], edit budget)
  kept = found.pop() else return false
  chosen.findings = Findings { ..kept.findings, possible: chosen.findings.possible }
  true
}
