// Turns the bytes of a damaged file into its repair where they lie, so that there's only one copy
// in memory. Each piece of the repair is put through the transfer again before it's used.
import parallel
import ./endings { cr }
import ./transfers { Transfer, transferred }

// This many pieces are rebuilt at once, on all cores.
const batch_size = 8

// The cuts or the rebuilt pieces are wrong.
pub data Mismatch {}

// `cuts` has the offset at which each piece begins, and then the file's size. `rebuild` is given a
// piece's number and its damaged bytes. If this fails, the file is partly overwritten.
pub fn overwrite(
  edit file: List<u8>,
  transfer: Transfer,
  cuts: [Size],
  rebuild: pure fn(Int, [u8]) -> List<u8>,
) {
  claim if succeeds { transferred(transfer, file) == old file }

  if cuts.first() != 0 or cuts.last() != file.size { fail Mismatch {} }
  var output = Output {}, first: Size = 0
  while first < cuts.size - 1 {
    invariant first < cuts.size and file.size == old file.size
    invariant output.written <= cuts[first] <= file.size
    invariant file[cuts[first]..] == (old file)[cuts[first]..]
    invariant transferred(transfer, output.all(file)) == (old file)[..cuts[first]]
    invariant first == cuts.size - 1 or output.all(file).last() != cr

    batch = cuts[first..min(first + batch_size + 1, cuts.size)]
    if not batch.is_sorted() or batch[batch.size - 1] > file.size { fail Mismatch {} }
    pieces = parallel.filled_by(batch.size - 1, index => {
      damaged = file[batch[index]..batch[index + 1]]
      checked(transfer, rebuild(first + index, damaged), damaged, first + index == cuts.size - 2)
    })

    end = batch[batch.size - 1]
    spec before = file
    prove every i in 0..pieces.size {
      if pieces[i] is some(piece) {
        transferred(transfer, piece) == before[batch[i]..batch[i + 1]]
      }
    }

    for index, piece in pieces {
      invariant file.size == old file.size and output.written <= end
      invariant file[end..] == (old file)[end..]
      invariant transferred(transfer, output.all(file)) == (old file)[..batch[index]]
      invariant first + index == cuts.size - 1 or output.all(file).last() != cr

      rebuilt = piece else fail Mismatch {}
      prove before[batch[index]..batch[index + 1]] == (old file)[batch[index]..batch[index + 1]]
      proof transfers.transfers_in_parts(transfer, output.all(file), rebuilt)
      output.add(edit file, end, rebuilt)
    }

    first += pieces.size
  }

  file.truncate(output.written)
  file.reserve_exact(output.held.size)
  file.extend(output.held)
}

fn checked(transfer: Transfer, take rebuilt: List<u8>, damaged: [u8], is_last: Bool) -> List<u8>? {
  claim if result is some(piece) {
    transferred(transfer, piece) == damaged and (is_last or piece.last() != cr)
  }

  // A CR at the end of a piece could pair with an LF at the start of the next.
  could_pair = rebuilt.last() == cr and not is_last
  if transfer.turns(rebuilt, damaged) and not could_pair { rebuilt } else { none }
}

// A repair can be longer than the damaged file, so some of it may have to be held until there's
// room.
type Output { written: Size = 0, held: List<u8> = [] }

spec fn Output.all(self, file: [u8]) -> [u8] { file[..@written] + @held }

// The damaged bytes before `end` are no longer needed.
fn Output.add(edit self, edit file: [u8], end: Size, piece: [u8]) {
  require @written <= end <= file.size
  claim @written <= end and file[end..] == (old file)[end..]
  claim @all(file) == (old self).all(old file) + piece

  if @held.is_empty() and piece.size <= end - @written {
    file[@written..@written + piece.size].copy_from(piece)
    @written += piece.size
    return
  }

  @held.extend(piece)
  size = min(@held.size, end - @written)
  file[@written..@written + size].copy_from(@held[..size])
  @held.remove_range(0, size)
  @written += size
}
