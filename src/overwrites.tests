import ./brute_force { ShortFile }

// Returns what the damaged copies of some pieces become, if each is rebuilt as `rebuilt` says.
fn overwritten(transfer: Transfer, pieces: [List<u8>], rebuilt: [List<u8>]) -> List<u8> {
  var file = List<u8>(), cuts: List<Size> = [0]
  for piece in pieces {
    file.extend(transfer.apply(piece))
    cuts.push(file.size)
  }

  overwrite(edit file, transfer, cuts, (index, _) => copy rebuilt[index])
  file
}

test "the pieces end up in order, whether they grow or shrink" (
  transfer: Transfer,
  files: List<ShortFile>,
) {
  pieces = (files + files + files).map(file => concat([file.map(symbol => symbol.byte), "x"]))
  expect overwritten(transfer, pieces, pieces) == pieces.flatten()
}

test "a wrong piece, or a cut that splits a pair, is refused" {
  (first, second): (List<u8>, List<u8>) = (['a', '\r'], ['\n'])
  expect overwritten(:crlf_to_lf, [second], [first]) fails Mismatch {}
  expect overwritten(:crlf_to_lf, [first, second], [first, second]) fails Mismatch {}
  expect overwritten(:crlf_to_lf, [second, first], [second, first]) == second + first
}
