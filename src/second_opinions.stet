// Has the plain search check the sweep's answers, where that's quick.
//
// A wrong repair is caught when it's read back, but nothing else would catch a reading that the
// sweep had lost, or a transfer that it had wrongly ruled out. Either could make a spot certain.
import ./budgets { Exhausted }
import ./lattices { Lattice }
import ./layouts { Layout }
import ./search { DeadEnd, OverflowAt }
import ./sweep { Outcome }

// This takes about 15 ms. It's enough to rule out most wrong transfers in 100,000 turns.
const usual_effort = 300_000

// The plain search would seldom get to the end of a longer file that fits.
const longest_fit = 1 << 16

// Returns false if the plain search finishes within this effort, and has another answer.
pub fn allows(
  outcome: Outcome,
  layout: Layout,
  lattice: Lattice,
  effort: Int = usual_effort,
) -> Bool {
  if outcome is :gave_up { return true }
  if outcome is :fits(_) and lattice.damaged.size > longest_fit { return true }

  answer = search.search_briefly(layout, lattice, effort) catch e {
    return match e {
      DeadEnd { .. } => outcome is :misfit
      OverflowAt { .. } => false
      Exhausted(limit) => fail limit
    }
  }

  plain = answer else return true
  outcome is :fits(found) and found.possible == plain.possible
}
