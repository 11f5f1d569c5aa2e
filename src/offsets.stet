// Sets of offsets that are cheap to shift, and that take no memory unless they have gaps.
import ./spans { Span }

// `low` and `high` are members. If some offset between them isn't, then `first_bit` is where the
// set's bits begin in its Pool. Otherwise that's negative.
pub type Offsets { pub readonly low: i32, pub readonly high: i32, first_bit: Int }

pub const empty = Offsets { low: 1, high: 0, first_bit: -1 }

pub inline fn Offsets.of(span: Span) -> Offsets {
  if span.is_empty() { return empty }
  Offsets { low: i32(span.low), high: i32(span.high), first_bit: -1 }
}

pub inline fn Offsets.span(self) -> Span { Span { low: @low, high: @high } }
pub inline fn Offsets.is_empty(self) -> Bool { @low > @high }
inline fn Offsets.has_gaps(self) -> Bool { @first_bit >= 0 }

pub inline fn Offsets.plus(self, shift: Int) -> Offsets {
  Offsets { ..self, low: i32(@low + shift), high: i32(@high + shift) }
}

// The bits of the sets that have gaps. They never change, so sets can share them.
pub type Pool { words: List<u64> = [] }

pub fn Pool.new() -> Pool { Pool {} }
pub fn Pool.word_count(self) -> Size { @words.size }

pub fn Pool.has(self, set: Offsets, offset: Int) -> Bool { @window(set, offset) & 1 == 1 }

pub inline fn Pool.union(edit self, first: Offsets, second: Offsets) -> Offsets {
  if first.is_empty() or first == second { return second }
  if second.is_empty() { return first }
  span = first.span().joined(second.span())
  touch = max(first.low, second.low) <= Int(min(first.high, second.high)) + 1
  if touch and not first.has_gaps() and not second.has_gaps() { return Offsets.of(span) }
  @build(span, (pool, at) => pool.window(first, at) | pool.window(second, at))
}

pub inline fn Pool.overlap(edit self, first: Offsets, second: Offsets) -> Offsets {
  span = first.span().overlap(second.span())
  if span.is_empty() { return empty }
  if not first.has_gaps() and not second.has_gaps() { return Offsets.of(span) }
  if first == second { return first }
  if not second.has_gaps() {
    return if span == first.span() { first } else { @trim(first, span) }
  }

  if not first.has_gaps() {
    return if span == second.span() { second } else { @trim(second, span) }
  }

  @build(span, (pool, at) => pool.window(first, at) & pool.window(second, at))
}

// Returns every sum of a member and a number from 0 to `slack`.
pub inline fn Pool.widen(edit self, set: Offsets, slack: Int) -> Offsets {
  var wide = set, done = 0
  while done < slack {
    shift = min(done + 1, slack - done)
    wide = @union(wide, wide.plus(shift))
    done += shift
  }

  wide
}

// Calls `visit` with the shifts in `0..=slack` that take some member of `from` to one of `to`, in
// rising order.
pub fn Pool.each_shift(self, from: Offsets, to: Offsets, slack: Int, visit: fn(Span)) {
  bridging = Span { low: Int(to.low) - from.high, high: Int(to.high) - from.low }
  shifts = bridging.overlap(Span { low: 0, high: slack })
  if from.is_empty() or to.is_empty() or shifts.is_empty() { return }
  if not from.has_gaps() and not to.has_gaps() { return visit(shifts) }

  var start = shifts.low
  for shift in shifts.low..=shifts.high + 1 {
    if shift <= shifts.high and @meet(from.plus(shift), to) { continue }
    if start < shift { visit(Span { low: start, high: shift - 1 }) }
    start = shift + 1
  }
}

fn Pool.meet(self, first: Offsets, second: Offsets) -> Bool {
  span = first.span().overlap(second.span())
  for at in span.low..span.high + 1 by 64 {
    if @window(first, at) & @window(second, at) != 0 { return true }
  }

  false
}

// Returns a bit for each of the 64 offsets that start at this one.
inline fn Pool.window(self, set: Offsets, at: Int) -> u64 {
  start = max(at, set.low)
  count = min(at + 63, set.high) - start + 1
  if count <= 0 { return 0 }

  var bits = u64.max_value()
  if set.has_gaps() {
    bit = set.first_bit + start - set.low
    bits = (@words[bit / 64] >> (bit % 64)) | (@words[bit / 64 + 1] <<% 1 <<% (63 - bit % 64))
  }

  (bits & (u64.max_value() >> (64 - count))) << (start - at)
}

// Returns the members within a span, of a set that has gaps. Unless `is_exact`, its own ends
// needn't be members.
simd fn Pool.trim(self, set: Offsets, span: Span, is_exact: Bool = true) -> Offsets {
  var low = span.low, high = span.high
  if low > set.low or not is_exact {
    while low <= high and @window(set, low) == 0 { low += 64 }
    if low <= high { low += @window(set, low).trailing_zeros() }
    if low > high { return empty }
  }

  if high < set.high or not is_exact {
    while @window(set, high - 63) == 0 { high -= 64 }
    high -= @window(set, high - 63).leading_zeros()
  }

  first_bit = if high - low < 2 { -1 } else { set.first_bit + low - set.low }
  Offsets { low: i32(low), high: i32(high), first_bit }
}

// Makes the set whose windows are given by `window`, which has no members outside the span.
simd fn Pool.build(edit self, span: Span, window: fn(Pool, Int) -> u64) -> Offsets {
  start = @words.size
  var count = 0
  for at in span.low..span.high + 1 by 64 {
    bits = window(self, at)
    count += bits.count_ones()
    @words.push(bits)
  }

  @words.push(0)  // A window reads one word ahead.
  set = @trim(Offsets { ..Offsets.of(span), first_bit: 64 * start }, span, is_exact: false)
  if count < Int(set.high) - set.low + 1 { return set }

  @words.truncate(start)
  Offsets.of(set.span())
}
