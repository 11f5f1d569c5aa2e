// A priority queue of numbered slots, for a search that moves forward through a file.
//
// Only the nearest items are in the heap. The rest wait unsorted, in a bucket for each stretch of
// progress, so the heap stays small even while many long jumps are pending.

const bucket_size = 256
const no_slot: i32 = -1

// Items come out by progress and then by hash, so those that are equal come out together.
pub data Ticket { order: u64, slot: i32 }

fn Ticket.progress(self) -> Int { Int(@order >> 32) }
fn comes_first(a: Ticket, b: Ticket) -> Bool { a.order < b.order }

pub type Agenda {
  near: Heap<Ticket> = Heap(),
  buckets: List<i32>,    // One more than the first slot in each, so that they start as zeros.
  next_bucket: Int = 0,  // Those before this have been moved to the heap.
  far_count: Int = 0,
  links: List<Ticket> = [],  // For each slot in a bucket, its own order and the next slot there.
  free: List<i32> = [],
}

pub fn Agenda.new(most_progress: Size) -> Agenda {
  Agenda { buckets: List.filled(most_progress / bucket_size + 1, i32(0)) }
}

// Returns a slot that's not in use. A new one is numbered after all the others.
pub inline fn Agenda.add(edit self, progress: u32, hash: u32) -> i32 {
  order = (u64(progress) << 32) | hash
  slot = @free.pop() else @new_slot()
  bucket = Int(progress) / bucket_size
  if bucket < @next_bucket {
    @near.push(Ticket { order, slot }, comes_first)
  } else {
    @links[slot] = Ticket { order, slot: @buckets[bucket] - 1 }
    @buckets[bucket] = slot + 1
    @far_count += 1
  }

  slot
}

fn Agenda.new_slot(edit self) -> i32 {
  @links.push(Ticket { order: 0, slot: no_slot })
  i32(@links.size - 1)
}

pub inline fn Agenda.is_empty(self) -> Bool { @near.is_empty() and @far_count == 0 }

// Whether any item has got no further than this.
pub inline fn Agenda.has_behind(edit self, progress: Int) -> Bool {
  @fetch(progress / bucket_size)
  @near.peek() is some(first) and first.progress() <= progress
}

// The slot may be given out again by the next `add`.
pub inline fn Agenda.pop(edit self) -> Ticket? {
  @fetch(@buckets.size - 1)
  ticket = try @near.pop(comes_first)
  @free.push(ticket.slot)
  ticket
}

// Returns the next slot, if it has the same order as the one that was just popped.
pub inline fn Agenda.tied_with(self, popped: Ticket) -> i32? {
  first = try @near.peek()
  if first.order == popped.order { first.slot } else { none }
}

// Moves the first bucket that has anything to an empty heap, unless it comes after `last_bucket`.
inline fn Agenda.fetch(edit self, last_bucket: Int) {
  if not @near.is_empty() or @far_count == 0 { return }
  var bucket = @next_bucket
  while bucket <= last_bucket and @buckets[bucket] == 0 { bucket += 1 }
  @next_bucket = bucket
  if bucket > last_bucket { return }

  var slot = @buckets[bucket] - 1
  while slot != no_slot {
    link = @links[slot]
    @near.push(Ticket { order: link.order, slot }, comes_first)
    @far_count -= 1
    slot = link.slot
  }

  @next_bucket += 1
}
