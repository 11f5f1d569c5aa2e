// Sets of offsets that are cheap to shift, and that take no memory unless they have gaps.
import ./budgets { Meter }
import ./spans { Span }

// `low` and `high` are members. If some offset between them isn't, then `first_bit` is where the
// set's bits begin in its Pool. Otherwise that's negative.
pub type Offsets { pub readonly low: i32, pub readonly high: i32, first_bit: Int }

pub const empty = Offsets { low: 1, high: 0, first_bit: -1 }

pub inline fn Offsets.of(span: Span) -> Offsets {
  if span.is_empty() { return empty }
  Offsets { low: i32(span.low), high: i32(span.high), first_bit: -1 }
}

pub inline fn Offsets.span(self) -> Span { Span { low: @low, high: @high } }
pub inline fn Offsets.is_empty(self) -> Bool { @low > @high }
inline fn Offsets.has_gaps(self) -> Bool { @first_bit >= 0 }

pub inline fn Offsets.plus(self, shift: Int) -> Offsets {
  Offsets { ..self, low: i32(@low + shift), high: i32(@high + shift) }
}

// The bits of the sets that have gaps. They never change, so sets can share them.
pub type Pool { words: List<u64> = [] }

const word_bytes = 8

pub fn Pool.new() -> Pool { Pool {} }
pub fn Pool.word_count(self) -> Size { @words.size }
pub fn Pool.memory(self) -> Int { word_bytes * @words.size }

pub spec fn Pool.holds(self, set: Offsets, offset: Int) -> Bool {
  set.low <= offset <= set.high
    and (set.first_bit < 0 or is_set(@words, set.first_bit + offset - set.low))
}

spec fn is_set(words: [u64], bit: Int) -> Bool {
  0 <= bit < 64 * words.size and has_bit(words[bit / 64], bit % 64)
}

// Whether a set can have come from this pool.
pub spec fn Pool.owns(self, set: Offsets) -> Bool {
  set.low > set.high or (@holds(set, set.low) and @holds(set, set.high))
}

// So its sets still have the same members.
pub spec fn Pool.grew_from(self, earlier: Pool) -> Bool { earlier.words.is_prefix_of(@words) }

pub fn Pool.has(self, set: Offsets, offset: Int) -> Bool {
  claim result == @holds(set, offset)

  @window(set, offset) & 1 == 1
}

pub inline fn Pool.union(edit self, first: Offsets, second: Offsets) -> Offsets {
  claim @grew_from(old self)
  claim if (old self).owns(first) and (old self).owns(second) {
    @owns(result) and every offset: Int {
      @holds(result, offset)
        == ((old self).holds(first, offset) or (old self).holds(second, offset))
    }
  }

  if first.is_empty() or first == second { return second }
  if second.is_empty() { return first }
  span = first.span().joined(second.span())
  touch = max(first.low, second.low) <= Int(min(first.high, second.high)) + 1
  if touch and not first.has_gaps() and not second.has_gaps() { return Offsets.of(span) }
  @build(span, first, second, is_union: true)
}

pub inline fn Pool.overlap(edit self, first: Offsets, second: Offsets) -> Offsets {
  claim @grew_from(old self)
  claim if (old self).owns(first) and (old self).owns(second) {
    @owns(result) and every offset: Int {
      @holds(result, offset)
        == ((old self).holds(first, offset) and (old self).holds(second, offset))
    }
  }

  span = first.span().overlap(second.span())
  if span.is_empty() { return empty }
  if not first.has_gaps() and not second.has_gaps() { return Offsets.of(span) }
  if first == second { return first }
  if not second.has_gaps() {
    return if span == first.span() { first } else { @trim(first, span) }
  }

  if not first.has_gaps() {
    return if span == second.span() { second } else { @trim(second, span) }
  }

  @build(span, first, second, is_union: false)
}

// Returns every sum of a member and a number from 0 to `slack`.
pub inline fn Pool.widen(edit self, set: Offsets, slack: Int) -> Offsets {
  claim @grew_from(old self)
  claim if (old self).owns(set) and slack >= 0 {
    @owns(result) and every offset: Int {
      @holds(result, offset) == (old self).is_near(set, offset, slack)
    }
  }

  var wide = set, done = 0
  while done < slack {
    invariant if (old self).owns(set) {
      @owns(wide) and every offset: Int {
        @holds(wide, offset) == (old self).is_near(set, offset, done)
      }
    }

    shift = min(done + 1, slack - done)
    spec (before, narrow) = (self, wide)
    wide = @union(wide, wide.plus(shift))
    prove if (old self).owns(set) {
      every offset: Int {
        @holds(wide, offset)
          == (before.holds(narrow, offset) or before.holds(narrow, offset - shift))
      }
    }

    done += shift
  }

  wide
}

pub spec fn Pool.is_near(self, set: Offsets, offset: Int, slack: Int) -> Bool {
  any member in offset - slack..offset + 1 { @holds(set, member) }
}

// Calls `visit` with the shifts in `0..=slack` that take some member of `from` to one of `to`, in
// rising order.
pub fn Pool.each_shift<E>(self, from: Offsets, to: Offsets, slack: Int, visit: fn(Span) fails E) {
  bridging = Span { low: Int(to.low) - from.high, high: Int(to.high) - from.low }
  shifts = bridging.overlap(Span { low: 0, high: slack })
  if from.is_empty() or to.is_empty() or shifts.is_empty() { return }
  if not from.has_gaps() and not to.has_gaps() { return visit(shifts) }

  var start = shifts.low
  for shift in shifts.low..=shifts.high + 1 {
    Meter.need(0)
    if shift <= shifts.high and @meet(from.plus(shift), to) { continue }
    if start < shift { visit(Span { low: start, high: shift - 1 }) }
    start = shift + 1
  }
}

fn Pool.meet(self, first: Offsets, second: Offsets) -> Bool {
  claim result == any offset in Int(first.low)..Int(first.high) + 1 {
    @holds(first, offset) and @holds(second, offset)
  }

  span = first.span().overlap(second.span())
  for at in span.low..span.high + 1 by 64 {
    Meter.spend(:offset_word, 1)
    if @window(first, at) & @window(second, at) != 0 { return true }
  }

  false
}

// Returns a bit for each of the 64 offsets that start at this one.
inline fn Pool.window(self, set: Offsets, at: Int) -> u64 {
  claim every k in 0..64 { has_bit(result, k) == @holds(set, at + k) }

  start = max(at, set.low)
  count = min(at + 63, set.high) - start + 1
  if count <= 0 { return 0 }

  var bits = u64.max_value()
  if set.has_gaps() {
    bit = set.first_bit + start - set.low
    bits = (@words[bit / 64] >> (bit % 64)) | (@words[bit / 64 + 1] <<% 1 <<% (63 - bit % 64))
  }

  (bits & (u64.max_value() >> (64 - count))) << (start - at)
}

// Returns the members within a span, of a set that has gaps. Unless `is_exact`, its own ends
// needn't be members.
simd fn Pool.trim(self, set: Offsets, span: Span, is_exact: Bool = true) -> Offsets {
  claim if set.has_gaps()
      and set.low <= span.low <= span.high <= set.high
      and (@owns(set) or not is_exact) {
    @owns(result) and every offset: Int {
      @holds(result, offset) == (span.has(offset) and @holds(set, offset))
    }
  }

  low = if is_exact and span.low == set.low { span.low } else { @first_member(set, span) }
  Meter.spend(:offset_word, (low - span.low) / 64)
  if low > span.high { return empty }
  high = if is_exact and span.high == set.high { span.high } else { @last_member(set, span.high) }
  Meter.spend(:offset_word, (span.high - high) / 64 + 1)
  first_bit = if high - low < 2 { -1 } else { set.first_bit + low - set.low }
  Offsets { low: i32(low), high: i32(high), first_bit }
}

// Returns an offset past the span if there's none in it.
inline fn Pool.first_member(self, set: Offsets, span: Span) -> Int {
  claim result >= span.low and (result > span.high or @holds(set, result))
  claim every offset in span.low..result { not @holds(set, offset) }

  var low = span.low
  while low <= span.high and @window(set, low) == 0 { low += 64 }
  if low <= span.high { low + @window(set, low).trailing_zeros() } else { low }
}

// There has to be one that's no more than `most`.
inline fn Pool.last_member(self, set: Offsets, most: Int) -> Int {
  claim result <= most and @holds(set, result)
  claim every offset in result + 1..most + 1 { not @holds(set, offset) }

  var high = most
  loop {
    invariant high <= most and every offset in high + 1..most + 1 { not @holds(set, offset) }

    bits = @window(set, high - 63)
    if bits != 0 { return high - bits.leading_zeros() }

    high -= 64
  }
}

// Makes the union or the overlap of two sets, within a span.
simd fn Pool.build(edit self, span: Span, a: Offsets, b: Offsets, is_union: Bool) -> Offsets {
  require not span.is_empty()
  claim @grew_from(old self)
  claim if (old self).owns(a) and (old self).owns(b) {
    @owns(result) and every offset: Int {
      @holds(result, offset) == (span.has(offset) and (old self).combines(a, b, is_union, offset))
    }
  }

  Meter.spend(:offset_word, (span.high - span.low) / 64 + 1)
  start = @words.size
  spec (before, is_owned) = (self, @owns(a) and @owns(b))
  var at = span.low
  while at <= span.high {
    invariant if is_owned {
      every offset in span.low..at {
        is_set(@words, 64 * start + offset - span.low) == before.combines(a, b, is_union, offset)
      }
    }

    (in_a, in_b) = (@window(a, at), @window(b, at))
    @words.push(if is_union { in_a | in_b } else { in_a & in_b })
    at += 64
  }

  @words.push(0)  // A window reads one word ahead.
  untrimmed = Offsets { ..Offsets.of(span), first_bit: 64 * start }
  set = @trim(untrimmed, span, is_exact: false)
  if not @is_solid(set) { return set }

  @words.truncate(start)
  Offsets.of(set.span())
}

spec fn Pool.combines(self, a: Offsets, b: Offsets, is_union: Bool, offset: Int) -> Bool {
  (in_a, in_b) = (@holds(a, offset), @holds(b, offset))
  if is_union { in_a or in_b } else { in_a and in_b }
}

// Whether every offset between a set's ends is a member.
inline fn Pool.is_solid(self, set: Offsets) -> Bool {
  claim if result {
    every offset in Int(set.low)..Int(set.high) + 1 { @holds(set, offset) }
  }

  whole = Offsets { ..set, first_bit: -1 }
  for at in Int(set.low)..Int(set.high) + 1 by 64 {
    if @window(set, at) != @window(whole, at) { return false }
  }

  true
}
