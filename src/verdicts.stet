// Settles on one repair when it isn't known which of several transfers did the damage.
import ./budgets { Budget }
import ./endings { Ending, Endings }
import ./layouts { Layout }
import ./meanings
import ./repairs { Attempt, Fit, Misfit, Repair }
import ./schedules { CutShort }
import ./transfers { Transfer }

// The repair's spots have the readings that are possible under any of the `fitting` transfers.
// `budget` is what the searches have left.
pub data Verdict { repair: Repair, fitting: List<Transfer>, budget: Budget }

pub type Unsettled = none_fits(List<(Transfer, Misfit)>) | disagreement(List<Transfer>)

// A spot isn't certain if another transfer that fits could have read it in another way.
spec fn Verdict.accounts_for(self, other: Fit, damaged: List<u8>) -> Bool {
  if shares_spots(@repair.fit, other) {
    has_readings_of(@repair.fit, other)
  } else {
    not other.findings.has_doubts() and Repair(other, damaged).bytes == @repair.bytes
  }
}

spec fn has_readings_of(fit: Fit, other: Fit) -> Bool {
  every spot in 0..other.findings.possible.size {
    every reading: Ending {
      if other.findings.allows(spot, reading) { fit.findings.allows(spot, reading) }
    }
  }
}

spec fn has_only_readings_of(fit: Fit, others: [Fit]) -> Bool {
  every spot in 0..fit.findings.possible.size {
    every reading: Ending {
      if fit.findings.allows(spot, reading) {
        any other in others {
          shares_spots(fit, other) and other.findings.allows(spot, reading)
        }
      }
    }
  }
}

fn shares_spots(fit: Fit, other: Fit) -> Bool { fit.transfer.target == other.transfer.target }

pub fn settle(
  layout: Layout,
  take damaged: List<u8>,
  candidates: [Transfer],
  limit: Budget = Budget.unlimited(),
) -> Verdict uses Log {
  claim if succeeds { result.repair.reproduces(old damaged) }
  claim if succeeds { meanings.fits(layout, result.repair.bytes) }
  claim if succeeds { result.repair.fit.findings.allows_picks() }
  claim if succeeds { candidates.has(result.repair.fit.transfer) }
  claim if succeeds {
    every transfer in result.fitting { candidates.has(transfer) }
  }

  claim if succeeds {
    any find_fits(_, _, _, _, _, _) returned fits {
      (every other in fits { result.accounts_for(other, old damaged) })
        and has_only_readings_of(result.repair.fit, fits)
    }
  }

  // Every reading of every spot is tried.
  claim before find_fits(_, _, _, allowed, _, _) { allowed.is_empty() }

  // It gives up if any transfer's search does, whatever the others have found.
  claim (fails CutShort)
    == (schedules.attempt_all failed CutShort
      or schedules.find_fit failed CutShort
      or schedules.locate_misfit failed CutShort)

  var budget = copy limit, misfits = Map<Transfer, Misfit>()
  var found = find_fits(layout, damaged, candidates, [], edit misfits, edit budget)
  if found.is_empty() {
    fail Unsettled.none_fits(candidates.map(transfer => {
      (
        transfer,
        misfits.get(transfer) else schedules.locate_misfit(layout, damaged, transfer, edit budget),
      )
    }))
  }

  fitting = found.map(fit => fit.transfer)
  chosen = pool(edit found)

  // Any other transfer has to allow just the original that's chosen.
  for other in take found {
    if shares_spots(chosen, other) { continue }
    if other.has_doubts()
        or Repair(other, copy damaged).bytes != Repair(copy chosen, copy damaged).bytes {
      fail Unsettled.disagreement(fitting)
    }
  }

  if not chosen.findings.is_consistent() { panic("a spot lacks the reading that's picked for it") }
  repair = Repair(chosen, damaged)
  if not repair.is_confirmed(layout) { panic("the repair doesn't fit the layout") }
  Verdict { repair, fitting, budget }
}

// Takes a fit out of `found`, and adds the readings of all the others that have the same spots.
pub fn pool(edit found: List<Fit>) -> Fit {
  claim any fit in old found { fit.transfer == result.transfer }
  claim has_only_readings_of(result, old found)
  claim every other in old found {
    if shares_spots(result, other) { has_readings_of(result, other) } else { found.has(other) }
  }

  // A transfer with no spots says that the file is undamaged, and has no place for others' doubts.
  var chosen = found.remove(found.find_where(fit => fit.spots.count > 0) else 0)
  spec first = chosen
  for index, other in found {
    invariant chosen.transfer == first.transfer and has_readings_of(chosen, first)
    invariant every done in found[..index] {
      if shares_spots(chosen, done) { has_readings_of(chosen, done) }
    }

    if shares_spots(chosen, other) { chosen.findings.pool(other.findings) }
  }

  chosen
}

// Whether a transfer is among those that were found to fit, unless a search has ruled it out.
spec fn is_kept(transfer: Transfer, attempt: Attempt, found: [Fit]) -> Bool {
  match attempt {
    :fits(fit) => found.has(fit)
    :impossible | :misfit => true
    :gave_up => found.any(fit => fit.transfer == transfer)
      or repairs.find_fit(_, _, transfer, _) failed Misfit
  }
}

// Returns the candidates that fit, in order. It notes where others go wrong, if it finds that out.
pub fn find_fits(
  layout: Layout,
  damaged: [u8],
  candidates: [Transfer],
  allowed: [Endings],
  edit misfits: Map<Transfer, Misfit>,
  edit budget: Budget,
) -> List<Fit> {
  claim if succeeds {
    every fit in result { candidates.has(fit.transfer) }
  }

  // A transfer is only left out if one of the searches has ruled it out.
  claim if succeeds {
    any schedules.attempt_all(_, _, _, _, _) returned attempts {
      attempts.size == candidates.size
        and every index, transfer in candidates { is_kept(transfer, attempts[index], result) }
    }
  }

  // Nobody waits on the slow search, once the answer is known.
  claim before repairs.find_fit(_, _, transfer, _) {
    any schedules.attempt_all(_, _, _, _, _) returned attempts {
      any index, candidate in candidates {
        candidate == transfer and attempts.get(index) is some(:gave_up)
      }
    }
  }

  attempts = schedules.attempt_all(layout, damaged, candidates, allowed, edit budget)
  var found = List<Fit>()
  spec tried = attempts
  for index, attempt in take attempts {
    invariant every done in 0..index { is_kept(candidates[done], tried[done], found) }

    transfer = candidates[index]
    match take attempt {
      :fits(fit) => found.push(fit)
      :impossible | :misfit => {}
      :gave_up => found.push(
        schedules.find_fit(layout, damaged, transfer, allowed, edit budget)
      ) catch Misfit(misfit) {
        misfits[transfer] = misfit
      }
    }
  }

  found
}
