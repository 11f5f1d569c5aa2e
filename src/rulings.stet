// Narrows a verdict to the originals that agree with an archivist's decisions.
//
// The same searches run again. A decision on a field narrows the layout, and one on a spot narrows
// the lattice. So does all that the first searches ruled out, which leaves few misreadings to try.
import ./budgets { Budget }
import ./decisions { Decision }
import ./endings { Endings }
import ./findings { Findings }
import ./layouts { Layout }
import ./repairs { Fit, Repair }
import ./transfers { Transfer }
import ./verdicts { Verdict }

// No original agrees with the decision on this line and all those above it.
pub data Clash { line: Int }

// What some decisions leave of the layout, and of each spot's readings.
data Terms { layout: Layout, allowed: List<Endings> }

// `undecided` has the pooled readings that there are with no decisions.
data Inquiry { layout: read Layout, damaged: [u8], undecided: read Fit, decisions: [Decision] }

pub fn decide(take verdict: Verdict, layout: Layout, decisions: [Decision]) -> Verdict uses Log {
  // The first repair took over the damaged file's memory.
  damaged = verdict.repair.fit.transfer.apply(verdict.repair.bytes)
  undecided = (take verdict.repair).into_fit()
  inquiry = Inquiry { layout, damaged, undecided, decisions }
  var budget = copy verdict.budget

  candidates = verdict.fitting.filter(transfer => transfer.target == undecided.transfer.target)
  terms = inquiry.terms(decisions.size)
  var found = inquiry.find_fits(terms, candidates, edit budget)
  if found.is_empty() {
    fail Clash { line: decisions[inquiry.first_clash(candidates, edit budget)].line }
  }

  agreeing = found.map(fit => fit.transfer)
  var chosen = verdicts.pool(edit found)
  found.clear()
  is_kept = inquiry.keep_guesses(terms.layout, edit chosen, edit budget)

  // A transfer that writes another ending allows no original but the first repair.
  fitting = verdict.fitting.filter(transfer => {
    if candidates.has(transfer) { agreeing.has(transfer) } else { is_kept }
  })

  chosen.undecided = undecided.findings.possible
  if not chosen.findings.is_consistent() { panic("a spot lacks the reading that's picked for it") }
  repair = Repair(chosen, damaged)
  if not repair.is_confirmed(terms.layout) { panic("the repair doesn't fit the layout") }
  Verdict { repair, fitting, budget }
}

// Returns what's left by the first few decisions.
fn Inquiry.terms(self, count: Size) -> Terms {
  var terms = Terms { layout: @layout, allowed: @undecided.findings.possible }
  for decision in @decisions[..count] {
    match decision.subject {
      :spot(offset) => terms.allowed[@undecided.spots.rank(offset)].keep_only(decision.ending)
      :field(name) => terms.layout.keep_only(name, decision.ending)
    }
  }

  terms
}

// Returns the candidates that have an original within the terms, in order.
fn Inquiry.find_fits(self, terms: Terms, candidates: [Transfer], edit budget: Budget) -> List<Fit> {
  if terms.allowed.any(readings => readings.is_empty()) { return [] }

  // Of all that the earlier searches found, at most two fits are still in memory.
  budget.keep_only(
    @damaged.size + 2 * @undecided.memory() + terms.allowed.size + decisions.memory(@decisions)
  )

  var misfits = Map<Transfer, repairs.Misfit>()
  verdicts.find_fits(terms.layout, @damaged, candidates, terms.allowed, edit misfits, edit budget)
}

// Returns the position of the first decision that leaves no original. One of them has to.
fn Inquiry.first_clash(self, take candidates: List<Transfer>, edit budget: Budget) -> Size {
  // So many decisions are known to leave an original, and so many to leave none.
  var agreeing = 0, clashing = @decisions.size
  while clashing - agreeing > 1 {
    middle = agreeing + (clashing - agreeing) / 2
    found = @find_fits(@terms(middle), candidates, edit budget)
    if found.is_empty() {
      clashing = middle
    } else {
      (agreeing, candidates) = (middle, found.map(fit => fit.transfer))
    }
  }

  agreeing
}

// Picks the first repair again if it agrees with the decisions, and returns whether it does. That
// takes a search, since the layout may have several ways to read it.
fn Inquiry.keep_guesses(self, narrowed: Layout, edit chosen: Fit, edit budget: Budget) -> Bool {
  guesses = @undecided.findings.picks[..]
  if chosen.transfer != @undecided.transfer { return false }
  if chosen.findings.picks == guesses { return true }

  var terms = Terms { layout: narrowed, allowed: chosen.findings.possible }
  for spot, edit readings in terms.allowed { readings.keep_only(guesses[spot]) }
  var found = @find_fits(terms, [chosen.transfer], edit budget)
  kept = found.pop() else return false
  chosen.findings = Findings { ..kept.findings, possible: chosen.findings.possible }
  true
}
