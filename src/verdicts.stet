// Settles on one repair when it isn't known which of several transfers did the damage.
import ./layouts { Layout }
import ./repairs { Fit, Misfit, Repair }
import ./transfers { Transfer }

// The repair's spots have the readings that are possible under any of the `fitting` transfers.
pub data Verdict { repair: Repair, fitting: List<Transfer> }

pub type Unsettled = none_fits(List<(Transfer, Misfit)>) | disagreement(List<Transfer>)

pub fn settle(layout: Layout, damaged: [u8], candidates: [Transfer]) -> Verdict {
  claim if succeeds { result.repair.reproduces(damaged) }

  var found = List<Fit>(), misfits = List<(Transfer, Misfit)>()
  for transfer in candidates {
    fit = repairs.find_fit(layout, damaged, transfer) catch Misfit(misfit) {
      misfits.push((transfer, misfit))
      continue
    }

    found.push(fit)
  }

  if found.is_empty() { fail Unsettled.none_fits(misfits) }

  // A transfer with no spots says that the file is undamaged, and has no place for others' doubts.
  fitting = found.map(fit => fit.transfer)
  var chosen = found.remove(found.find_where(fit => fit.spots.count > 0) else 0)

  // Transfers with the same target have the same spots, so their readings can be pooled.
  for other in found {
    if other.transfer.target == chosen.transfer.target { chosen.findings.pool(other.findings) }
  }

  // Any other transfer has to allow just the original that's chosen.
  found.retain(other => other.transfer.target != chosen.transfer.target)
  repair = Repair(chosen, damaged)
  for other in take found {
    if other.has_doubts() or Repair(other, damaged).bytes != repair.bytes {
      fail Unsettled.disagreement(fitting)
    }
  }

  Verdict { repair, fitting }
}
