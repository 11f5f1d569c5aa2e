// The counts of bytes from `low` to `high`, inclusive.
pub data Span { low: Int, high: Int }

pub const empty = Span { low: 1, high: 0 }

pub fn Span.only(count: Int) -> Span { Span { low: count, high: count } }
pub fn Span.is_empty(self) -> Bool { @low > @high }
pub fn Span.is_single(self) -> Bool { @low == @high }
pub fn Span.has(self, count: Int) -> Bool { @low <= count <= @high }
pub fn Span.plus(self, count: Int) -> Span { Span { low: @low + count, high: @high + count } }

pub fn Span.overlap(self, other: Span) -> Span {
  claim every count: Int { result.has(count) == (@has(count) and other.has(count)) }

  Span { low: max(@low, other.low), high: min(@high, other.high) }
}

// Returns the smallest span that covers both.
pub fn Span.joined(self, other: Span) -> Span {
  claim every count: Int {
    if @has(count) or other.has(count) { result.has(count) }
  }

  if @is_empty() { return other }
  if other.is_empty() { return self }
  Span { low: min(@low, other.low), high: max(@high, other.high) }
}

// Returns the first count that passes a test, or `high + 1`. All that follow it have to pass too.
pub inline fn Span.first_where(self, passes: fn(Int) -> Bool) -> Int {
  if @is_empty() or passes(@low) { return @low }
  if not passes(@high) { return @high + 1 }

  var failing = @low, passing = @high
  while passing - failing > 1 {
    middle = failing + (passing - failing) / 2
    if passes(middle) { passing = middle } else { failing = middle }
  }

  passing
}
