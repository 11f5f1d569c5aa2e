// Settles on one repair when it isn't known which of several transfers did the damage.
import parallel
import ./layouts { Layout }
import ./repairs { Fit, Misfit, Repair }
import ./transfers { Transfer }

// The repair's spots have the readings that are possible under any of the `fitting` transfers.
pub data Verdict { repair: Repair, fitting: List<Transfer> }

pub type Unsettled = none_fits(List<(Transfer, Misfit)>) | disagreement(List<Transfer>)

pub fn settle(layout: Layout, take damaged: List<u8>, candidates: [Transfer]) -> Verdict {
  claim if succeeds { result.repair.reproduces(old damaged) }
  claim if succeeds { candidates.has(result.repair.fit.transfer) }

  var found = find_fits(layout, damaged, candidates)

  // A transfer with no spots says that the file is undamaged, and has no place for others' doubts.
  fitting = found.map(fit => fit.transfer)
  var chosen = found.remove(found.find_where(fit => fit.spots.count > 0) else 0)

  // Transfers with the same target have the same spots, so their readings can be pooled.
  for other in found {
    if other.transfer.target == chosen.transfer.target { chosen.findings.pool(other.findings) }
  }

  // Any other transfer has to allow just the original that's chosen.
  for other in take found {
    if other.transfer.target == chosen.transfer.target { continue }
    if other.has_doubts()
        or Repair(other, copy damaged).bytes != Repair(copy chosen, copy damaged).bytes {
      fail Unsettled.disagreement(fitting)
    }
  }

  Verdict { repair: Repair(chosen, damaged), fitting }
}

// Returns the candidates that fit, in order, and fails if there are none.
fn find_fits(layout: Layout, damaged: [u8], candidates: [Transfer]) -> List<Fit> {
  claim if succeeds {
    every fit in result { candidates.has(fit.transfer) }
  }

  attempts = parallel.map(candidates, transfer => repairs.attempt(layout, damaged, transfer))

  // The reasons for the misfits are only wanted if nothing fits.
  wants_reasons = not attempts.any(attempt => attempt is :fits(_))
  var found = List<Fit>(), misfits = List<(Transfer, Misfit)>()
  for index, attempt in take attempts {
    transfer = candidates[index]
    match take attempt {
      :fits(fit) => found.push(fit)
      :misfit if not wants_reasons => {}
      :misfit | :gave_up => found.push(
        repairs.find_fit(layout, damaged, transfer)
      ) catch Misfit(misfit) {
        misfits.push((transfer, misfit))
      }
    }
  }

  if found.is_empty() { fail Unsettled.none_fits(misfits) }
  found
}
