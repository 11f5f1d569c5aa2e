// A set of offsets in a file, with a bit for each. It counts those before any offset at once.
import masks

// A block is small enough for a u16 to count the marks in it, and is one job for a core.
pub const block_words = 1024
pub const block_size = 64 * block_words

pub type Marks {
  words: List<u64>,
  word_ranks: List<u16>,   // For each word, the marks that come before it in its block.
  block_ranks: List<Int>,  // For each block, the marks that come before it.
  pub readonly count: Int,
}
  claim @word_ranks.size == @words.size and @count == ones_in(@words)
  claim every at in 0..@words.size {
    at / block_words < @block_ranks.size
      and @block_ranks[at / block_words] + @word_ranks[at] == ones_in(@words[..at])
  }

spec fn ones_in(words: [u64]) -> Int { words.sum(word => word.count_ones()) }

// There's a spare word, so that a window can start at the end of the file.
pub fn word_count(file_size: Size) -> Size { file_size / 64 + 2 }

// Bit k of word i stands for the offset 64 * i + k.
pub simd fn Marks.new(take words: List<u64>) -> Marks {
  claim every offset: Int { result.include(offset) == is_marked(words, offset) }

  var word_ranks = List.filled(words.size, u16(0)), block_ranks = List<Int>(), count = 0
  for start in 0..words.size by block_words {
    block_ranks.push(count)
    var in_block = 0
    for at in start..min(start + block_words, words.size) {
      invariant count + in_block == ones_in(words[..at])
      invariant every done in 0..at {
        block_ranks[done / block_words] + word_ranks[done] == ones_in(words[..done])
      }

      word_ranks[at] = u16(in_block)
      in_block += words[at].count_ones()
    }

    count += in_block
  }

  Marks { words, word_ranks, block_ranks, count }
}

pub spec fn is_marked(words: [u64], offset: Int) -> Bool {
  0 <= offset < 64 * words.size and has_bit(words[offset / 64], offset % 64)
}

pub spec fn Marks.include(self, offset: Int) -> Bool { is_marked(@words, offset) }

// A word and its rank.
const word_bytes = 10

pub fn Marks.memory(self) -> Int { word_bytes * @words.size }

// Whether `has` and `rank` can be asked about an offset.
pub fn Marks.covers(self, offset: Int) -> Bool { 0 <= offset < 64 * @words.size }

pub inline fn Marks.has(self, offset: Size) -> Bool {
  claim result == @include(offset)

  (@words[offset / 64] >> (offset % 64)) & 1 == 1
}

// Returns the number of marks before an offset.
pub inline fn Marks.rank(self, offset: Size) -> Int {
  claim result == range_list(0, offset).count(earlier => @include(earlier))

  below = @words[offset / 64] & ~(u64.max_value() <<% (offset % 64))
  proof counts_by_words(@words, offset)
  @block_ranks[offset / block_size] + @word_ranks[offset / 64] + below.count_ones()
}

// Returns the bits of the 64 offsets that start at this one.
pub inline fn Marks.window(self, offset: Size) -> u64 {
  claim every k in 0..64 { has_bit(result, k) == @include(offset + k) }

  shift = offset % 64
  (@words[offset / 64] >> shift) | (@words[offset / 64 + 1] <<% 1 <<% (63 - shift))
}

pub inline fn Marks.prefetch(self, offset: Size) {
  @words.prefetch(offset / 64)
  @word_ranks.prefetch(offset / 64)
}

// Returns the first mark in `from..limit`, or else `limit`.
pub inline fn Marks.next(self, from: Size, limit: Size) -> Size {
  claim result == limit or (from <= result < limit and @include(result))
  claim every offset in from..result { not @include(offset) }

  for at in from..limit by 64 {
    bits = @window(at)
    if bits != 0 { return min(at + bits.trailing_zeros(), limit) }
  }

  limit
}

// Calls `visit` with each mark in `from..limit`, in order.
pub inline fn Marks.each(self, from: Size, limit: Size, visit: fn(Size)) {
  if from >= limit { return }
  (first, last) = (from / 64, (limit - 1) / 64)
  var wanted = u64.max_value() <<% (from % 64)
  for index, word in @words[first..last + 1] {
    var bits = word & replace(edit wanted, u64.max_value())
    while bits != 0 {
      mark = 64 * (first + index) + bits.trailing_zeros()
      if mark >= limit { return }
      visit(mark)
      bits = masks.clear_first_set_bit(bits)
    }
  }
}

proof fn counts_by_words(words: [u64], offset: Int) {
  require 0 <= offset < 64 * words.size
  claim range_list(0, offset).count(earlier => is_marked(words, earlier))
    == ones_in(words[..offset / 64]) + ones_below(words[offset / 64], offset % 64)

  if offset > 0 {
    counts_by_words(words, offset - 1)
    counts_one_more(words[(offset - 1) / 64], (offset - 1) % 64)
  }
}

spec fn ones_below(word: u64, bit: Int) -> Int {
  if 0 <= bit < 64 { (word & ~(u64.max_value() <<% bit)).count_ones() } else { word.count_ones() }
}

proof fn counts_one_more(word: u64, bit: Int) {
  require 0 <= bit < 64
  claim ones_below(word, bit + 1) == ones_below(word, bit) + Int(has_bit(word, bit)) by bits
}
