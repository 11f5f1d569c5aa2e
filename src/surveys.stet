// Finds a damaged file's spots, 64 bytes at a time and on all cores.
import masks
import parallel
import ./endings { Ending, cr, lf }
import ./marks { Marks, block_size, block_words }
import ./transfers { Transfer }

pub data Survey {
  spots: Marks,             // Where each spot begins.
  forced_pairs: List<Int>,  // The spots that can only have been CR LF, in order.
}

// The damaged file has a line ending at this offset which the transfer would have replaced.
pub data StrayEnding { offset: Int, ending: Ending }

pub fn survey(damaged: [u8], transfer: Transfer) -> Survey fails StrayEnding {
  var words = List.filled(marks.word_count(damaged.size), u64(0))
  var forced_pairs = List.filled(words.size.ceil_div(block_words), List<Int>())
  parallel.each_index(forced_pairs.size, block => {
    edit block_bits = words.chunk_up_to(block, block_words)
    forced_pairs[block] = survey_block(damaged, block * block_size, transfer, edit block_bits)
  })

  Survey { spots: Marks(words), forced_pairs: forced_pairs.flatten() }
}

// Marks the spots from `start` onward in `words`, and returns the forced pairs among them.
simd fn survey_block(
  damaged: [u8],
  start: Size,
  transfer: Transfer,
  edit words: [u64],
) -> List<Int> {
  stray_crs = all_bits_if(transfer.sources.has(:cr))
  stray_lfs = all_bits_if(transfer.sources.has(:lf))
  pairs = all_bits_if(transfer.sources.has(:crlf))
  target = transfer.target

  var forced_pairs = List<Int>()
  var carried_cr = u64(Int(damaged.get(start - 1) == cr))
  var (crs, lfs) = endings_at(damaged, start)
  for index, edit word in words {
    at = start + 64 * index
    (next_crs, next_lfs) = endings_at(damaged, at + 64)
    after_cr = (crs <<% 1) | carried_cr
    before_lf = (lfs >> 1) | (next_lfs <<% 63)

    // A lone ending can't have stood by its other half, as the transfer would have taken the pair.
    (spots, strays, by_other_half) = match target {
      :lf => (lfs, crs & stray_crs, after_cr)
      :cr => (crs, lfs & stray_lfs, before_lf)
      :crlf => (
        crs & before_lf,
        (crs & ~before_lf & stray_crs) | (lfs & ~after_cr & stray_lfs),
        after_cr | (lfs >> 2) | (next_lfs <<% 62),
      )
    }

    if strays != 0 {
      offset = at + strays.trailing_zeros()
      fail StrayEnding { offset, ending: if damaged[offset] == cr { :cr } else { :lf } }
    }

    word = spots
    var forced = spots & by_other_half & pairs
    while forced != 0 {
      forced_pairs.push(at + forced.trailing_zeros())
      forced = masks.clear_first_set_bit(forced)
    }

    (carried_cr, crs, lfs) = (crs >> 63, next_crs, next_lfs)
  }

  forced_pairs
}

fn all_bits_if(condition: Bool) -> u64 {
  if condition { u64.max_value() } else { 0 }
}

// Returns a bit for each CR, and one for each LF, among the 64 bytes that start at an offset.
inline fn endings_at(damaged: [u8], at: Size) -> (u64, u64) {
  if at + 64 > damaged.size { return last_endings(damaged[min(at, damaged.size)..]) }
  bytes = damaged[at..at + 64]
  (masks.bitmask_x64(k => bytes[k] == cr), masks.bitmask_x64(k => bytes[k] == lf))
}

fn last_endings(bytes: [u8]) -> (u64, u64) {
  (masks.bitmask_x64(k => bytes.get(k) == cr), masks.bitmask_x64(k => bytes.get(k) == lf))
}
