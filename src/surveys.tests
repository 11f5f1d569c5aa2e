import ./brute_force { ShortFile }

// Returns the spots and the forced pairs, by looking at one byte at a time.
fn plain_survey(damaged: [u8], transfer: Transfer) -> (List<Int>, List<Int>) {
  var spots = List<Int>(), copied = Set<Int>(), at = 0
  while at < damaged.size {
    if damaged[at..].starts_with(transfer.target.text) {
      spots.push(at)
      at += transfer.target.text.size
      continue
    }

    for ending in transfer.sources {
      if damaged[at..].starts_with(ending.text) and ending != :crlf {
        fail StrayEnding { offset: at, ending }
      }
    }

    if damaged[at] is '\r' | '\n' { copied.add(at) }
    at += 1
  }

  forced = spots.filter(spot => {
    after = spot + transfer.target.text.size
    (copied.has(spot - 1) and damaged[spot - 1] == cr)
      or (copied.has(after) and damaged[after] == lf)
  })

  (spots, if transfer.sources.has(:crlf) { forced } else { [] })
}

fn check_survey(damaged: [u8], transfer: Transfer) {
  (spots, forced_pairs) = plain_survey(damaged, transfer) catch stray {
    _ = survey(damaged, transfer) catch e {
      expect e == stray
      return
    }

    panic("a stray ending was missed")
  }

  found = survey(damaged, transfer)
  var marked = List<Int>()
  found.spots.each(0, damaged.size, spot => marked.push(spot))
  expect marked == spots and found.forced_pairs == forced_pairs
}

test "endings are found across the end of a word" (file: ShortFile, transfer: Transfer, shift: u8) {
  padding = "x".repeat(56 + shift % 9)
  check_survey(concat([padding, file.map(symbol => symbol.byte)]), transfer)
  check_survey(concat([padding, brute_force.damage(file, transfer), padding]), transfer)
}

test "endings are found across the end of a block" {
  transfer = each(Transfer.lf_to_crlf, :crlf_to_lf, :crlf_to_cr)
  padding = "x".repeat(block_size - each(1, 2))
  check_survey(concat([padding, "\r\r\nx\r\n"]), transfer)
}
