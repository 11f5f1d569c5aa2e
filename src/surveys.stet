// Finds a damaged file's spots, 64 bytes at a time and on all cores.
import masks
import parallel
import ./endings { Ending, cr, lf }
import ./marks { Marks, block_size, block_words }
import ./transfers { Transfer }

pub data Survey {
  spots: Marks,             // Where each spot begins.
  forced_pairs: List<Int>,  // The spots that can only have been CR LF, in order.
}

// The damaged file has a line ending at this offset which the transfer would have replaced.
pub data StrayEnding { offset: Int, ending: Ending }

// A spot is wherever the file has the ending that the transfer writes.
pub spec fn is_spot(damaged: [u8], transfer: Transfer, offset: Int) -> Bool {
  match transfer.target {
    :cr => has_at(damaged, offset, cr)
    :lf => has_at(damaged, offset, lf)
    :crlf => has_at(damaged, offset, cr) and has_at(damaged, offset + 1, lf)
  }
}

spec fn has_at(file: [u8], offset: Int, byte: u8) -> Bool {
  0 <= offset < file.size and file[offset] == byte
}

spec fn are_endings_at(damaged: [u8], at: Int, crs: u64, lfs: u64) -> Bool {
  every k in 0..64 {
    has_bit(crs, k) == has_at(damaged, at + k, cr)
      and has_bit(lfs, k) == has_at(damaged, at + k, lf)
  }
}

spec fn are_spots_at(damaged: [u8], transfer: Transfer, at: Int, word: u64) -> Bool {
  every k in 0..64 { has_bit(word, k) == is_spot(damaged, transfer, at + k) }
}

pub fn survey(damaged: [u8], transfer: Transfer) -> Survey fails StrayEnding {
  claim if succeeds {
    every offset: Int {
      result.spots.include(offset) == is_spot(damaged, transfer, offset)
    }
  }

  var words = List.filled(marks.word_count(damaged.size), u64(0))
  var blocks = List.filled(words.size.ceil_div(block_words), Block.forced_pairs([]))
  parallel.each_index(blocks.size, block => {
    invariant every index in 0..min(block * block_words, words.size) {
      if blocks[index / block_words] is :forced_pairs(_) {
        are_spots_at(damaged, transfer, 64 * index, words[index])
      }
    }

    edit bits = words.chunk_up_to(block, block_words)
    blocks[block] = :forced_pairs(
      survey_block(damaged, block * block_size, transfer, edit bits)
    ) catch e {
      :stray(e)
    }
  })

  var forced_pairs = List<Int>()
  for block in blocks {
    match block {
      :forced_pairs(cells) => forced_pairs.extend(cells)
      :stray(stray) => fail stray
    }
  }

  Survey { spots: Marks(words), forced_pairs }
}

// What's found in one block, apart from its spots.
type Block = forced_pairs(List<Int>) | stray(StrayEnding)

// Marks the spots from `start` onward in `words`, and returns the forced pairs among them.
simd fn survey_block(
  damaged: [u8],
  start: Size,
  transfer: Transfer,
  edit words: [u64],
) -> List<Int> {
  claim if succeeds {
    every index, word in words { are_spots_at(damaged, transfer, start + 64 * index, word) }
  }

  stray_crs = all_bits_if(transfer.sources.has(:cr))
  stray_lfs = all_bits_if(transfer.sources.has(:lf))
  pairs = all_bits_if(transfer.sources.has(:crlf))
  target = transfer.target

  var forced_pairs = List<Int>()
  var carried_cr = u64(Int(damaged.get(start - 1) == cr))
  var (crs, lfs) = endings_at(damaged, start)
  for index, edit word in words {
    invariant are_endings_at(damaged, start + 64 * index, crs, lfs)

    at = start + 64 * index
    (next_crs, next_lfs) = endings_at(damaged, at + 64)
    after_cr = (crs <<% 1) | carried_cr
    before_lf = (lfs >> 1) | (next_lfs <<% 63)

    // A lone ending can't have stood by its other half, as the transfer would have taken the pair.
    (spots, strays, by_other_half) = match target {
      :lf => (lfs, crs & stray_crs, after_cr)
      :cr => (crs, lfs & stray_lfs, before_lf)
      :crlf => (
        crs & before_lf,
        (crs & ~before_lf & stray_crs) | (lfs & ~after_cr & stray_lfs),
        after_cr | (lfs >> 2) | (next_lfs <<% 62),
      )
    }

    if strays != 0 {
      offset = at + strays.trailing_zeros()
      fail StrayEnding { offset, ending: if damaged[offset] == cr { :cr } else { :lf } }
    }

    word = spots
    var forced = spots & by_other_half & pairs
    while forced != 0 {
      forced_pairs.push(at + forced.trailing_zeros())
      forced = masks.clear_first_set_bit(forced)
    }

    (carried_cr, crs, lfs) = (crs >> 63, next_crs, next_lfs)
  }

  forced_pairs
}

fn all_bits_if(condition: Bool) -> u64 {
  if condition { u64.max_value() } else { 0 }
}

// Returns a bit for each CR, and one for each LF, among the 64 bytes that start at an offset.
inline fn endings_at(damaged: [u8], at: Size) -> (u64, u64) {
  claim are_endings_at(damaged, at, result.0, result.1)

  if at + 64 > damaged.size { return last_endings(damaged[min(at, damaged.size)..]) }
  bytes = damaged[at..at + 64]
  (masks.bitmask_x64(k => bytes[k] == cr), masks.bitmask_x64(k => bytes[k] == lf))
}

fn last_endings(bytes: [u8]) -> (u64, u64) {
  (masks.bitmask_x64(k => bytes.get(k) == cr), masks.bitmask_x64(k => bytes.get(k) == lf))
}
