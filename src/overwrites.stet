// Turns the bytes of a damaged file into its repair where they lie, so that there's only one copy
// in memory. Each piece of the repair is put through the transfer again before it's used.
import parallel
import ./endings { cr }
import ./transfers { Transfer, transferred }

// This many pieces are rebuilt at once, on all cores.
const batch_size = 8

// The cuts or the rebuilt pieces are wrong.
pub data Mismatch {}

// `cuts` has the offset at which each piece begins, and then the file's size. `rebuild` is given a
// piece's number and its damaged bytes. If this fails, the file is partly overwritten.
pub fn overwrite(
  edit file: List<u8>,
  transfer: Transfer,
  cuts: [Size],
  rebuild: pure fn(Int, [u8]) -> List<u8>,
) {
  tested claim if succeeds { transferred(transfer, file) == old file }

  if cuts.first() != 0 or cuts.last() != file.size { fail Mismatch {} }
  var output = Output {}, first = 0
  while first < cuts.size - 1 {
    count = min(batch_size, cuts.size - 1 - first)
    pieces = parallel.filled_by(count, index => {
      (start, end) = (cuts[first + index], cuts[first + index + 1])
      checked(
        transfer,
        rebuild(first + index, file[start..end]),
        file[start..end],
        end == file.size,
      )
    })

    for piece in pieces {
      output.add(edit file[..cuts[first + count]], piece else fail Mismatch {})
    }

    first += count
  }

  file.truncate(output.written)
  file.reserve_exact(output.held.size)
  file.extend(output.held)
}

fn checked(transfer: Transfer, take rebuilt: List<u8>, damaged: [u8], is_last: Bool) -> List<u8>? {
  // A CR at the end of a piece could pair with an LF at the start of the next.
  could_pair = rebuilt.last() == cr and not is_last
  if transfer.turns(rebuilt, damaged) and not could_pair { rebuilt } else { none }
}

// A repair can be longer than the damaged file, so some of it may have to be held until there's
// room.
type Output { written: Size = 0, held: List<u8> = [] }

// `room` is the part of the file whose damaged bytes are no longer needed.
fn Output.add(edit self, edit room: [u8], piece: [u8]) {
  if @held.is_empty() and piece.size <= room.size - @written {
    room[@written..@written + piece.size].copy_from(piece)
    @written += piece.size
    return
  }

  @held.extend(piece)
  size = min(@held.size, room.size - @written)
  room[@written..@written + size].copy_from(@held[..size])
  @held.remove_range(0, size)
  @written += size
}
