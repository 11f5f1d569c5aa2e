// The faulty transfers whose damage can be undone.
import masks
import ./endings { Ending, cr, lf }

// A transfer writes its `target` in place of each of its `sources`, and copies all other bytes.
// If CR LF is a source, that pair is one ending. Otherwise its two bytes are looked at separately.
pub table Transfer | sources: [Ending] | target: Ending {
  lf_to_crlf       | [:lf, :crlf]      | :crlf
  every_lf_to_crlf | [:lf]             | :crlf
  cr_to_crlf       | [:cr, :crlf]      | :crlf
  every_cr_to_crlf | [:cr]             | :crlf
  any_to_crlf      | [:cr, :lf, :crlf] | :crlf
  crlf_to_lf       | [:lf, :crlf]      | :lf
  cr_to_lf         | [:cr, :lf]        | :lf
  any_to_lf        | [:cr, :lf, :crlf] | :lf
  crlf_to_cr       | [:cr, :crlf]      | :cr
  lf_to_cr         | [:cr, :lf]        | :cr
  any_to_cr        | [:cr, :lf, :crlf] | :cr
}

// The name that the command line and the report use.
pub fn Transfer.label(self) -> Text { @name.replace("_", "-") }

// Returns the damaged file that this transfer makes of `original`. `rulings.decide` gets the
// damaged file back from the first repair with this. To check a repair, `turns` is quicker.
pub fn Transfer.apply(self, original: [u8]) -> List<u8> {
  claim result == transferred(self, original)

  var damaged = List<u8>(), at: Size = 0
  while at < original.size {
    invariant damaged + transferred(self, original[at..]) == transferred(self, original)

    if @source_at_start(original[at..]) is some(source) {
      damaged.extend(@target.text)
      at += source.text.size
    } else {
      damaged.push(original[at])
      at += 1
    }
  }

  damaged
}

// The same as comparing what `apply` returns with `damaged`, but much quicker.
pub simd fn Transfer.turns(self, original: [u8], damaged: [u8]) -> Bool {
  claim result == (transferred(self, original) == damaged)

  var at: Size = 0, matched: Size = 0
  loop {
    invariant transferred(self, original) == damaged[..matched] + transferred(self, original[at..])

    copied = shared_plain_size(original[at..], damaged[matched..])
    proof copies_plain_bytes(self, original[at..], copied)
    (at, matched) = (at + copied, matched + copied)
    prove transferred(self, original) == damaged[..matched] + transferred(self, original[at..])
    if at == original.size { return matched == damaged.size }

    if @source_at_start(original[at..]) is some(source) {
      if not damaged[matched..].starts_with(@target.text) { return false }
      (at, matched) = (at + source.text.size, matched + @target.text.size)
    } else {
      if damaged.get(matched) != original[at] { return false }
      (at, matched) = (at + 1, matched + 1)
    }
  }
}

// Counts some bytes at the start of both that are the same, and are neither CR nor LF.
inline fn shared_plain_size(original: [u8], damaged: [u8]) -> Size {
  claim result <= min(original.size, damaged.size)
  claim every i in 0..result { original[i] == damaged[i] and original[i] is not '\r' | '\n' }

  var size: Size = 0
  while size + 64 <= min(original.size, damaged.size) {
    (sent, received) = (original[size..size + 64], damaged[size..size + 64])
    stops = masks.bitmask_x64(k => (sent[k] != received[k]) | (sent[k] == cr) | (sent[k] == lf))
    if stops != 0 { return size + masks.first_set_bit(stops) }
    size += 64
  }

  size
}

inline fn Transfer.source_at_start(self, bytes: [u8]) -> Ending? {
  match bytes {
    ['\r', '\n', ..] if @sources.has(:crlf) => :crlf
    ['\r', ..] if @sources.has(:cr) => :cr
    ['\n', ..] if @sources.has(:lf) => :lf
    else => none
  }
}

// Whether a file has an ending at this offset that the transfer never leaves behind.
pub fn Transfer.never_leaves(self, damaged: [u8], offset: Size) -> Bool {
  claim result == is_stray(self, damaged, offset)

  is_pair_written = @target is :crlf
  match damaged.get(offset) {
    some('\r') => @sources.has(:cr)
      and @target is not :cr
      and not (is_pair_written and damaged.get(offset + 1) == lf)
    some('\n') => @sources.has(:lf)
      and @target is not :lf
      and not (is_pair_written and damaged.get(offset - 1) == cr)
    else => false
  }
}

// What a transfer does, for claims to refer to.
pub spec fn transferred(transfer: Transfer, original: [u8]) -> [u8] {
  first = original.first() else return []
  if first == cr and original.get(1) == lf and transfer.sources.has(:crlf) {
    transfer.target.text.bytes + transferred(transfer, original[2..])
  } else if (first == cr and transfer.sources.has(:cr))
      or (first == lf and transfer.sources.has(:lf)) {
    transfer.target.text.bytes + transferred(transfer, original[1..])
  } else {
    [first] + transferred(transfer, original[1..])
  }
}

proof fn copies_plain_bytes(transfer: Transfer, original: [u8], count: Size) {
  require count <= original.size, every i in 0..count { original[i] is not '\r' | '\n' }
  claim transferred(transfer, original)
    == original[..count] + transferred(transfer, original[count..])

  if count > 0 { copies_plain_bytes(transfer, original[1..], count - 1) }
}

// A file can be transferred in two parts, unless that splits a CR LF.
pub proof fn transfers_in_parts(transfer: Transfer, first: [u8], second: [u8]) {
  require first.last() != cr
  claim transferred(transfer, first + second)
    == transferred(transfer, first) + transferred(transfer, second)

  if first.size >= 1 { transfers_in_parts(transfer, first[1..], second) }
  if first.size >= 2 { transfers_in_parts(transfer, first[2..], second) }
}

pub spec fn is_stray(transfer: Transfer, file: [u8], at: Int) -> Bool {
  is_in_pair =
    transfer.target is :crlf and (appears_at(file, "\r\n", at) or appears_at(file, "\r\n", at - 1))
  0 <= at < file.size
    and not is_in_pair
    and ((file[at] == cr and transfer.sources.has(:cr) and transfer.target is not :cr)
      or (file[at] == lf and transfer.sources.has(:lf) and transfer.target is not :lf))
}

// A file with a stray ending has no original.
pub proof fn stray_rules_out(transfer: Transfer, damaged: [u8], at: Int) {
  require is_stray(transfer, damaged, at)
  claim every original: List<u8> { transferred(transfer, original) != damaged } by {
    leaves_no_stray(transfer, original, at)
  }
}

proof fn leaves_no_stray(transfer: Transfer, original: [u8], at: Int) {
  claim not is_stray(transfer, transferred(transfer, original), at)
  decreases original.size

  if original.size >= 1 { leaves_no_stray(transfer, original[1..], at - 1) }
  if original.size >= 1 { leaves_no_stray(transfer, original[1..], at - 2) }
  if original.size >= 2 { leaves_no_stray(transfer, original[2..], at - 1) }
  if original.size >= 2 { leaves_no_stray(transfer, original[2..], at - 2) }
}
