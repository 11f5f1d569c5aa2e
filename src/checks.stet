// Checks that a transfer turns a repaired file into the damaged one, without making a third copy.
import parallel
import ./endings { cr }
import ./transfers { Transfer, transferred }

// A place in the original, and the place in the damaged file that's said to match it.
pub data Cut { original: Size, damaged: Size }

// Checks the pieces between the cuts on all cores. Wrong cuts can only make the check fail.
pub fn is_reproduced(transfer: Transfer, original: [u8], damaged: [u8], cuts: [Cut]) -> Bool {
  tested claim if result { transferred(transfer, original) == damaged }

  if cuts.first() != Cut { original: 0, damaged: 0 } { return false }
  if cuts.last() != Cut { original: original.size, damaged: damaged.size } { return false }
  verdicts = parallel.filled_by(cuts.size - 1, piece => {
    is_piece_reproduced(transfer, original, damaged, cuts[piece], cuts[piece + 1])
  })

  not verdicts.has(false)
}

fn is_piece_reproduced(
  transfer: Transfer,
  original: [u8],
  damaged: [u8],
  from: Cut,
  to: Cut,
) -> Bool {
  sent = original.slice(from.original, to.original) else return false
  received = damaged.slice(from.damaged, to.damaged) else return false
  could_split_a_pair = to.original < original.size and original.get(to.original - 1) == cr
  not could_split_a_pair and transfer.turns(sent, received)
}
