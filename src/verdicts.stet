// Settles on one repair when it isn't known which of several transfers did the damage.
import ./layouts { Layout }
import ./repairs { Misfit, Repair, Spot }
import ./transfers { Transfer }

// The repair's spots have the readings that are possible under any of the `fitting` transfers.
pub data Verdict { repair: Repair, fitting: List<Transfer> }

pub type Unsettled = none_fits(List<(Transfer, Misfit)>) | disagreement(List<Transfer>)

pub fn settle(layout: Layout, damaged: [u8], candidates: [Transfer]) -> Verdict {
  claim if succeeds { result.repair.reproduces(damaged) }

  var found = List<Repair>(), misfits = List<(Transfer, Misfit)>()
  for transfer in candidates {
    repair = repairs.repair(layout, damaged, transfer) catch Misfit(misfit) {
      misfits.push((transfer, misfit))
      continue
    }

    found.push(repair)
  }

  if found.is_empty() { fail Unsettled.none_fits(misfits) }

  // A transfer with no spots says that the file is undamaged, and has no place for others' doubts.
  chosen = found[found.find_where(repair => not repair.spots.is_empty()) else 0]
  fitting = found.map(repair => repair.transfer)
  spots = pool_doubts(chosen, found) else fail Unsettled.disagreement(fitting)
  Verdict { repair: Repair { ..chosen, spots }, fitting }
}

// Transfers with the same target have the same spots, so their readings can be pooled. Returns none
// if any other transfer allows an original that isn't the chosen one.
fn pool_doubts(chosen: Repair, found: [Repair]) -> List<Spot>? {
  var spots = copy chosen.spots
  for other in found {
    if other.transfer.target == chosen.transfer.target {
      for index, spot in other.spots { spots[index].possible.add_all(spot.possible) }
    } else if other.bytes != chosen.bytes or other.has_doubts() {
      return none
    }
  }

  spots
}
